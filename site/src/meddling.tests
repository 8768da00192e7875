import test_tabs { css }
import ./helpers { paused_after, skip_days, world_after }

with test_tabs

test "a blizzard on the west road cancels the next bus" {
  tab = paused_after(0)
  tab.press_in("Road Uliastai – Aldarkhaan", "enter")
  tab.click("Send a blizzard")
  expect tab.is_visible("Shut by snow.") and tab.is_disabled("Send a blizzard")
  skip_days(tab, 2)
  tab.click("Journal")
  expect tab.is_visible("West bus canceled: snow has shut the road to Aldarkhaan")
}

test "erasing a drive takes its parts, but never the requests that it's bringing to town" {
  tab = paused_after(0)
  tab.click(css("[data-line=ider_bus]"))
  tab.click("Erase all that can be erased")
  expect tab.is_visible("Erased 11 files.") and tab.is_visible("Drive: 0 of 112 MB")
  tab.click(css("[data-line=south_mail]"))
  tab.click("Erase all that can be erased")
  expect tab.is_visible("Erased 0 files. Kept 3 requests that may have no other copy.")
  expect tab.texts(css(".drive li small")) == List.filled(3, "request, must be kept")
  tab.click("As you know it")
  expect not tab.is_visible("Erase all that can be erased")
}

fn next_wish_at_ider() -> Book {
  requests = world_after(7).network.requests
  requests.last_where(request => request.school == :ider)?.book
    else panic("Ider asked for nothing.")
}

test "a new request is on the school's drive at once, and unknown in town" {
  (tab, book) = (paused_after(0), next_wish_at_ider())
  tab.press_in("Ider school", "enter")
  expect tab.is_disabled("Ask for it")
  tab.type("Book to ask for", book.name)
  tab.click("Ask for it")
  expect tab.is_disabled("Ask for it")
  expect tab.has_text(css(".drive"), book.title)
    and tab.has_text(css(".details .awaited"), book.title)
  expect not tab.is_visible("Rush {book.title} to Ider")
  tab.click("As you know it")
  expect not tab.has_text(css(".details"), book.title)
}

test "a choice that the pupils get to first is cleared from the form" {
  tab = paused_after(0)
  tab.press_in("Ider school", "enter")
  tab.type("Book to ask for", next_wish_at_ider().name)
  expect not tab.is_disabled("Ask for it")
  skip_days(tab, 7)
  expect tab.is_disabled("Ask for it") and tab.value("Book to ask for") == ""
}

test "a request from Urgamal catches the next bus, though Aldarkhaan's drive is full of parts" {
  set_time_limit(120s)
  tab = paused_after(0)
  tab.click("New winter")
  tab.type("Drives on the vehicles", "large")
  tab.click(css("dialog input[type=checkbox]"))
  tab.click("Begin")
  tab.click("Pause")
  skip_days(tab, 56)
  tab.press_in("Aldarkhaan school", "enter")
  expect tab.texts(css(".clock p")) == ["26 Jan 09:00"] and tab.is_visible("Drive: 64 of 64 MB")
  tab.press_in("Urgamal school", "enter")
  tab.type("Book to ask for", "maths_papers")
  tab.click("Ask for it")

  // The Dune mail is at Aldarkhaan on the 27th, and the West bus is back from there on the 29th.
  skip_days(tab, 3)
  expect tab.is_visible("Rush Past Papers in Maths to Urgamal")
}
