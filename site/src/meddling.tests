import test_tabs { BrowserTab, css }
import ./helpers { carriers, world_after }
import ./page_helpers {
  ask_for, ask_for_next_book, clock, give, latest_entry, look_at, paused_after, prospects, resumed,
  send_blizzard, skip_days, totals,
}
import ./province { Line }

with test_tabs

test "a blizzard on the west road cancels the next bus" {
  tab = paused_after(0)
  send_blizzard(tab, :west_road)
  expect tab.is_visible("Shut by snow.") and tab.is_disabled("Send a blizzard")
  skip_days(tab, 2)
  tab.click("Journal")
  expect tab.is_visible("West bus canceled: snow has shut the road to Aldarkhaan")
}

test "erasing a drive takes its parts, but never the requests that it's bringing to town" {
  tab = paused_after(0)
  look_at(tab, :vehicle(:ider_bus))
  tab.click("Erase all that can be erased")
  expect tab.is_visible("Erased 11 files.") and tab.is_visible("Drive: 0 of 112 MB")
  look_at(tab, :vehicle(:south_mail))
  tab.click("Erase all that can be erased")
  expect tab.is_visible("Erased 0 files. Kept 3 requests that may have no other copy.")
  expect tab.texts(css(".drive li small")) == List.filled(3, "request, must be kept")
  tab.click("As you know it")
  expect not tab.is_visible("Erase all that can be erased")
}

test "erasing a school's drive counts the parts that went, and the request that stayed" {
  tab = paused_after(8)
  look_at(tab, :library(:aldarkhaan))
  expect tab.is_visible("Drive: 57 of 64 MB")
  tab.click("Erase all that can be erased")
  expect tab.is_visible("Erased 7 files. Kept 1 request that may have no other copy.")
  expect tab.is_visible("Drive: 1 of 64 MB")
  expect tab.texts(css(".drive li")) == ["First Steps in English request, must be kept"]
}

fn next_wish_at_ider() -> Book {
  requests = world_after(7).network.requests
  requests.last_where(request => request.school == :ider)?.book
    else panic("Ider asked for nothing.")
}

test "a new request is on the school's drive at once, and unknown in town" {
  (tab, book) = (paused_after(0), next_wish_at_ider())
  look_at(tab, :library(:ider))
  expect tab.is_disabled("Ask for it")
  ask_for(tab, book)
  expect tab.is_disabled("Ask for it")
  expect tab.has_text(css(".drive"), book.title)
    and tab.has_text(css(".details .awaited"), book.title)
  expect not tab.is_visible("Rush {book.title} to Ider")
  tab.click("As you know it")
  expect not tab.has_text(css(".details"), book.title)
}

test "a choice that the pupils get to first is cleared from the form" {
  tab = paused_after(0)
  look_at(tab, :library(:ider))
  tab.type("Book to ask for", next_wish_at_ider().name)
  expect not tab.is_disabled("Ask for it")
  skip_days(tab, 7)
  expect tab.is_disabled("Ask for it") and tab.value("Book to ask for") == ""
}

test "a request from Urgamal catches the next bus, though Aldarkhaan's drive is full of parts" {
  set_time_limit(120s)
  tab = paused_after(0)
  tab.click("New winter")
  tab.type("Drives on the vehicles", "large")
  tab.click(css("dialog input[type=checkbox]"))
  tab.click("Begin")
  tab.click("Pause")
  skip_days(tab, 56)
  look_at(tab, :library(:aldarkhaan))
  expect clock(tab) == "26 Jan 09:00" and tab.is_visible("Drive: 64 of 64 MB")
  look_at(tab, :library(:urgamal))
  ask_for(tab, :maths_papers)

  // The Dune mail is at Aldarkhaan on the 27th, and the West bus is back from there on the 29th.
  skip_days(tab, 3)
  expect tab.is_visible("Rush Past Papers in Maths to Urgamal")
}

fn card(tab: BrowserTab, line: Line) -> Text {
  tab.texts(css("[data-line={line.name}] small")).join(" ")
}

test "each school and vehicle shows its size, but not in town, under the town's lens or in spring" {
  set_time_limit(120s)
  tab = paused_after(0)
  for carrier in carriers[1..] {
    look_at(tab, carrier)
    expect tab.value("Drive size") == if carrier is :library(_) { "64" } else { "112" }
  }

  look_at(tab, :vehicle(:west_bus))
  expect tab.texts(css(".details option")) == ["32 MB", "64 MB", "112 MB", "192 MB"]
  tab.click("As you know it")
  expect tab.count(css(".details select")) == 0
  tab.click("As it really is")
  look_at(tab, :library(town))
  expect tab.count(css(".details select")) == 0
  look_at(tab, :vehicle(:west_bus))
  skip_days(tab, 90)
  expect tab.count(css(".details select")) == 0
}

test "a size that's too small for the files can't be chosen until they're erased" {
  tab = paused_after(0)
  look_at(tab, :vehicle(:north_mail))
  expect tab.texts(css(".details option[disabled]"))
    == ["32 MB, too small for its files", "64 MB, too small for its files"]
  tab.click("Erase all that can be erased")
  tab.type("Drive size", "32")
  expect card(tab, :north_mail) == "0/32 MB"

  // The choices also follow a drive that fills up while they're showing.
  look_at(tab, :vehicle(:west_bus))
  expect tab.count(css(".details option[disabled]")) == 0
  tab.click("Play")
  test_tabs.wait(7s)
  expect card(tab, :west_bus) == "72/112 MB" and tab.count(css(".details option[disabled]")) == 2
}

test "Yaruu and Aldarkhaan get 112 MB, and so do the other coordinators" {
  set_time_limit(240s)
  tab = paused_after(0)
  look_at(tab, :library(:yaruu))
  files = tab.texts(css(".drive li"))
  for school in [Place.aldarkhaan, :yaruu] { give(tab, :library(school), 112) }
  expect tab.is_visible("Drive: 4 of 112 MB")
  expect files.size == 4 and tab.texts(css(".drive li")) == files
  skip_days(tab, 90)
  expect totals(tab) == ["223 of 233", "218", "6.0 days", "27", "51 of 71"]
  tab.click("What if?")
  expect tab.texts(css("tbody tr > :nth-child(4)"))
    == [51, 51, 53, 50, 46, 58].map(count => "{count} of 71")
}

test "the North mail gets 192 MB on the road, and takes more on its next trip" {
  set_time_limit(240s)
  tab = paused_after(0)
  look_at(tab, :vehicle(:north_mail))
  files = tab.texts(css(".drive li"))
  tab.type("Drive size", "192")
  expect card(tab, :north_mail) == "112/192 MB" and tab.texts(css(".drive li")) == files
  expect tab.attribute(css(".drive .gauge"), "aria-label") == "112 of 192 MB used"
  expect tab.count(css(".drive .gauge i")) == 14
  expect tab.texts(css("[data-line=north_mail] .doing")) == ["Driving to Yaruu"]
  skip_days(tab, 8)
  load = latest_entry(tab, "North mail left with")
  expect (load.when, load.headline) == ("9 Dec, 08:00", "North mail left with 17 parts")
  skip_days(tab, 82)
  expect (totals(tab)[0], totals(tab)[2], totals(tab)[4]) == ("222 of 233", "6.0 days", "51 of 71")
}

test "the West bus gets 32 MB in town, which puts a lesson at risk unless she changes back" {
  set_time_limit(240s)
  tab = paused_after(0)
  give(tab, :vehicle(:west_bus), 32)
  expect card(tab, :west_bus) == "0/32 MB"
  expect tab.texts(css(".next-load li")) == ["Olympiad Problems 4 of 5 → Aldarkhaan"]
  for lens in ["As you know it", "As it really is"] {
    tab.click(lens)
    expect prospects(tab, "Olympiad Problems", :aldarkhaan)
      == ["5 waiting. Due 5 Dec, 18:00", "Lesson on 4 Dec: At risk"]
    expect tab.texts(css(".at-risk")) == ["2 lessons at risk"]
  }

  is_changed_back = each(false, true)
  if is_changed_back {
    give(tab, :vehicle(:west_bus), 112)
    expect prospects(tab, "Olympiad Problems", :aldarkhaan)[0] == "5 waiting. Due 2 Dec, 18:00"
  }

  skip_days(tab, 90)
  expect (totals(tab)[0], totals(tab)[2], totals(tab)[4])
    == if is_changed_back {
      ("222 of 233", "6.3 days", "47 of 71")
    } else {
      ("213 of 233", "9.5 days", "35 of 71")
    }
}

test "the South mail gets 64 MB, and still brings its requests to town" {
  set_time_limit(240s)
  tab = paused_after(0)
  give(tab, :vehicle(:south_mail), 64)
  expect card(tab, :south_mail) == "3/64 MB"
  skip_days(tab, 1)
  expect latest_entry(tab, "South mail is back with news and 3 new requests").when == "1 Dec, 14:00"
  skip_days(tab, 89)
  expect totals(tab) == ["219 of 233", "214", "6.8 days", "27", "44 of 71"]
}

test "a larger drive shows at once in the due times" {
  set_time_limit(120s)
  tab = paused_after(27)
  expect prospects(tab, "Picture Dictionary", :yaruu)[0]
    .ends_with(". Due 2 Jan, 15:00, or 6 Jan, 15:00 with snow")
  give(tab, :vehicle(:north_mail), 192)
  expect tab.texts(css(".next-load li")).has("Mongol Script 4 of 5 → Yaruu")
  expect prospects(tab, "Picture Dictionary", :yaruu)[0].ends_with(". Due 29 Dec, 15:00")
  expect prospects(tab, "Mongol Script", :yaruu)[1] == "Lesson on 31 Dec: At risk"
  skip_days(tab, 1)
  load = latest_entry(tab, "North mail left with")
  expect (load.when, load.headline) == ("29 Dec, 08:00", "North mail left with 24 parts")
}

test "a rushed book's part can be erased to fit a request, so that the rush makes it later" {
  set_time_limit(240s)
  tab = paused_after(0)
  give(tab, :vehicle(:dune_mail), 32)
  skip_days(tab, 32)
  is_rushed = each(true, false)
  if is_rushed {
    look_at(tab, :library(town))
    tab.click("Rush The Epic of Jangar to Urgamal")
    skip_days(tab, 12)
    expect latest_entry(
      tab,
      "A part of “The Epic of Jangar” was erased at Yaruu to fit a request",
    ).when == "13 Jan, 13:00 · out of your sight"
  }

  skip_days(tab, if is_rushed { 12 } else { 17 })
  readable = if is_rushed { "25 Jan, 17:00" } else { "18 Jan, 23:00" }
  expect latest_entry(tab, "Urgamal can read “The Epic of Jangar”").when
    == "{readable} · out of your sight"
}

test "a reload keeps the sizes, and a new winter doesn't" {
  set_time_limit(240s)
  tab = paused_after(0)
  give(tab, :library(:yaruu), 112)
  skip_days(tab, 8)
  give(tab, :vehicle(:north_mail), 192)
  tab.reload()
  look_at(tab, :library(:yaruu))
  expect tab.is_visible("Drive: 5 of 112 MB") and tab.value("Drive size") == "112"
  look_at(tab, :vehicle(:north_mail))
  expect card(tab, :north_mail) == "112/192 MB" and tab.value("Drive size") == "192"
  skip_days(tab, 82)
  expect (totals(tab)[0], totals(tab)[2], totals(tab)[4]) == ("223 of 233", "5.9 days", "53 of 71")

  tab.click("New winter")
  expect tab.texts(css("dialog label:nth-of-type(2) option"))
    == ["64 MB, for 8 parts", "112 MB, for 14 parts", "192 MB, for 24 parts"]
  tab.click("Begin")
  tab.click("Pause")
  expect card(tab, :north_mail).ends_with("/112 MB") and tab.value("Drive size") == "112"
  look_at(tab, :library(:yaruu))
  expect tab.value("Drive size") == "64"
}

const notice = "The drive is full of requests. This one will be written when there's room."

fn with_yaruu_full_on_5_december() -> BrowserTab {
  tab = paused_after(0)
  give(tab, :library(:yaruu), 32)
  look_at(tab, :library(:urgamal))
  for _ in 0..10 { ask_for_next_book(tab) }
  skip_days(tab, 4)
  look_at(tab, :library(:yaruu))
  expect tab.is_visible("Drive: 14 of 32 MB")
  for _ in 0..18 { ask_for_next_book(tab) }
  expect tab.is_visible("Drive: 32 of 32 MB") and not tab.is_visible(notice)
  tab
}

test "a request waits while a small drive is full of others, and the page says so" {
  set_time_limit(240s)
  tab = with_yaruu_full_on_5_december()
  ask_for_next_book(tab)
  expect tab.is_visible("Drive: 32 of 32 MB") and tab.is_visible(notice)

  tab.type("Drive size", "64")
  tab.click("Play")
  test_tabs.wait(300ms)
  expect tab.is_visible("Drive: 33 of 64 MB")
}

fn offers_korean(tab: BrowserTab) -> Bool {
  tab.texts(css("form option")).any(option => option.starts_with("Everyday Korean"))
}

fn expect_korean_as_first_asked(tab: BrowserTab) {
  expect clock(tab) == "12 Dec 09:00"
  tab.click("Every request")
  tab.type(css("input[type=search]"), "yaruu everyday korean")
  test_tabs.wait(1s)
  expect tab.texts(css("tbody tr > :nth-child(3)")) == ["5 Dec"]
  expect tab.texts(css(".lesson > *")) == ["12 Dec", "Missed", "Truth: missed"]
  expect tab.texts(css(".wait")) == ["7.0 days so far"]
}

test "the form clears for a book that has to wait, and doesn't offer it again" {
  set_time_limit(240s)
  tab = with_yaruu_full_on_5_december()
  expect offers_korean(tab)
  ask_for(tab, :korean)
  expect tab.is_visible(notice) and tab.value("Book to ask for") == "" and not offers_korean(tab)
  skip_days(tab, 1)
  expect tab.is_disabled("Ask for it") and not offers_korean(tab)
  tab.reload()
  look_at(tab, :library(:yaruu))
  expect tab.texts(css("form option"))[0] == "Choose a book…" and not offers_korean(tab)
  skip_days(tab, 6)
  expect_korean_as_first_asked(tab)
}

// The winter on 6 December as it's saved, when "Everyday Korean" is waiting for room at Yaruu.
fn saved_with_korean_waiting() -> Text {
  tab = with_yaruu_full_on_5_december()
  ask_for_next_book(tab)
  skip_days(tab, 1)
  saved = tab.stored(:local, "winter") else panic("Nothing was saved.")
  tab.close()
  saved
}

fn resumed_with(saved: Str, more_moves: [Text]) -> BrowserTab {
  resumed(saved.replace(`]},"lens"`, "," + more_moves.join(",") + `]},"lens"`))
}

const second_asking: Text = `{"meddle":{"wish":["yaruu","korean"]}}`

test "in a winter that was saved with a second asking, that counts for nothing" {
  set_time_limit(240s)
  tab = resumed_with(saved_with_korean_waiting(), [second_asking, `{"wait":144}`])
  expect tab.count(css("[data-kind]")) == 0
  expect_korean_as_first_asked(tab)
}

test "such a winter ends as it does without the second asking, but can't go on past spring" {
  set_time_limit(240s)
  saved = saved_with_korean_waiting()
  for askings in [List<Text>(), [second_asking]] {
    tab = resumed_with(saved, askings + [`{"wait":2031}`])
    expect clock(tab) == "1 Mar 00:00" and tab.count(css("[data-kind]")) == 0
    expect totals(tab) == ["227 of 234", "224", "9.8 days", "27", "41 of 74"]
  }

  too_long = resumed_with(saved, [second_asking, `{"wait":2032}`])
  expect clock(too_long) == "1 Dec 09:00"
  expect too_long.is_visible(
    "Your saved winter couldn't be read, so this is the first winter again."
  )
}
