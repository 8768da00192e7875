import test_tabs { BrowserTab, css, open_tab, wait }
import ./helpers { known_count, true_count, world_after }
import ./page_helpers { clock, give, look_at, paused_after, skip_days, totals }
import ./province { Line, Road, schools, town }

with test_tabs

test "the clock runs at the chosen speed, and stands still while it's paused" {
  tab = open_tab("/")
  expect clock(tab) == "1 Dec 09:00"
  wait(1100ms)
  expect clock(tab) == "1 Dec 13:00"
  tab.click("4×")
  wait(1s)
  tab.click("Pause")
  wait(5s)
  expect clock(tab) == "2 Dec 05:00"
  tab.click("Next day")
  expect clock(tab) == "3 Dec 05:00"
}

test "the map has a spine for each awaited book, in truth or as far as the town knows" {
  (tab, world) = (paused_after(3), world_after(3))
  really = schools.map(school => true_count(world, school).awaited)
  believed = schools.map(school => known_count(world, school).awaited)
  expect really != believed
  expect schools.map(school => tab.count(css("[data-school={school.name}] .spine"))) == really
  tab.click("As you know it")
  expect schools.map(school => tab.count(css("[data-school={school.name}] .spine"))) == believed
}

test "the town's map hides a shut pass, and the loads of vehicles that are out of sight" {
  tab = paused_after(0)
  pass = css("[aria-label='Road Ider – Tosontsengel']")
  parcels = css("[aria-label='Ider bus on the map'] .parcel")
  expect tab.texts(pass) == ["×"]
  expect tab.count(parcels) == world_after(0).network.drive(:vehicle(:ider_bus)).files.size > 0
  tab.click("As you know it")
  expect tab.texts(pass) == ["!"] and tab.count(parcels) == 0
}

test "the winter stops at spring with its totals, and another can begin" {
  set_time_limit(120s)
  (tab, world) = (paused_after(90), world_after(90))
  tab.press("n")
  expect clock(tab) == "1 Mar 00:00" and tab.is_disabled("Play")
  figures = totals(tab)
  readable = schools.sum(school => true_count(world, school).waits.size)
  expect figures[0] == "{readable} of {world.network.requests.size}"
  expect figures[1] == "{schools.sum(school => known_count(world, school).waits.size)}"
  expect figures[3] == "{world.journal.trips_canceled()}"
  tab.click("What if?")
  expect figures[2] == tab.texts(css("tbody tr:first-child > *"))[4]

  look_at(tab, :library(:yaruu))
  expect not tab.overflows_horizontally(css(".details"))

  tab.click("Play another winter")
  tab.type("Drives on the vehicles", "small")
  tab.click("Begin")
  expect clock(tab) == "1 Dec 09:00" and not tab.is_visible("Play another winter")
  expect tab.texts(css(".fleet small")).count(text => text.ends_with("/64 MB")) == 6
}

test "the same winter can be played again, without the last one's rushes" {
  tab = paused_after(0)
  journal = tab.texts(css(".headline"))
  look_at(tab, :library(town))
  tab.click(css(".queue li:last-child button"))
  expect tab.count(css(".queue [aria-pressed=true]")) == 1
  tab.click("Next day")
  tab.click("New winter")
  tab.click(css("dialog input[type=checkbox]"))
  tab.click("Begin")
  expect tab.count(css(".queue [aria-pressed=true]")) == 0
  tab.click("Journal")
  expect tab.texts(css(".headline")) == journal
}

test "the example in README.md runs as shown, however long she takes to begin" {
  set_time_limit(240s)
  tab = open_tab("/")
  tab.set_frame_rate(4)
  wait(each(0s, 7s))
  tab.click("16×")
  wait(35s)
  expect (totals(tab)[0], totals(tab)[4]) == ("222 of 233", "47 of 71")
  for target in ["Priorities", "Lessons first", "Play another winter"] { tab.click(target) }
  tab.click(css("dialog input[type=checkbox]"))
  tab.click("Begin")
  wait(35s)
  expect totals(tab)[4] == "56 of 71"
}

test "time waits while a dialog is open, and closing it changes nothing" {
  tab = open_tab("/")
  tab.click("Next day")
  tab.click(each("New winter", "How it works"))
  wait(3s)
  tab.press("escape")
  wait(1100ms)
  expect clock(tab) == "2 Dec 13:00"
}

test "the keys pause, skip a day and switch the view" {
  tab = open_tab("/")
  for key in ["p", "n", "v"] { tab.press(key) }
  wait(1s)
  expect clock(tab) == "2 Dec 09:00"
  expect tab.attribute("As you know it", "aria-pressed") == "true"
}

test "every table fits a phone" {
  tab = paused_after(0)
  tab.resize(390, 800)
  for sheet in ["School by school", "Every request", "What if?"] {
    tab.click(sheet)
    expect not tab.overflows_horizontally(css("html"))
  }
}

test "random use never breaks the page" {
  set_time_limit(120s)
  tab = paused_after(0)
  tab.run_random_steps(120)
}

test "a button counts the lessons at risk, and opens the town's queue" {
  set_time_limit(120s)
  tab = paused_after(0)
  tab.click("1 lesson at risk")
  expect tab.count(css(".queue li")) == 13
  var seen = Set<Int>()
  for _ in 0..30 {
    count = tab.count(css(".queue .verdict", text: "At risk"))
    label = if count == 1 { "1 lesson at risk" } else { "{count} lessons at risk" }
    expect tab.texts(css(".at-risk")) == if count == 0 { List<Text>() } else { [label] }
    seen.add(count)
    tab.click("Next day")
  }

  expect seen.has(0) and seen.has(3)
}

// Whether all of this is within the side panel and the window, and clear of the page's header.
fn can_be_seen(tab: BrowserTab, target: Str) -> Bool {
  (box, panel) = (tab.bounding_box(target), tab.bounding_box(css(".side")))
  header = tab.bounding_box(css(".page > header"))
  max(panel.y, max(header.y + header.height, 0.0)) <= box.y
    and box.y + box.height <= min(panel.y + panel.height, 800.0)
}

fn queue_row(number: Int) -> Text { css(".queue li:nth-child({number})") }

test "that button scrolls the book into view, each time that it's pressed" {
  tab = paused_after(0)
  tab.resize(each(1280, 390), 800)
  for _ in 0..2 {
    tab.click("1 lesson at risk")
    expect tab.texts(css(".queue li > :first-child"))[11] == "The Clear Tamir → Tosontsengel"
    expect tab.texts(css(".queue li:nth-child(12) .verdict")) == ["At risk"]
    expect can_be_seen(tab, queue_row(12))
    tab.scroll_by(css(".side"), 0, -2000)
    expect not can_be_seen(tab, queue_row(12))
  }
}

test "of two lessons at risk, it scrolls to the one that's first in the queue" {
  tab = paused_after(0)
  tab.resize(1280, 800)
  give(tab, :vehicle(:west_bus), 32)
  look_at(tab, :library(town))
  tab.scroll_by(css(".side"), 0, 2000)
  expect not can_be_seen(tab, queue_row(4))
  tab.click("2 lessons at risk")
  expect tab.texts(css(".queue li:nth-child(4) .verdict")) == ["At risk"]
    and can_be_seen(tab, queue_row(4))
}

test "the map stays where it is when that button goes" {
  tab = paused_after(0)
  tab.resize(each(340, 390, 1200), 800)
  expect tab.is_visible("1 lesson at risk")
  height = tab.bounding_box(css(".map-bar")).height
  skip_days(tab, 2)
  expect tab.count(css(".at-risk")) == 0 and tab.bounding_box(css(".map-bar")).height == height
}

test "choosing something else shows Details from the top, and the clock doesn't move it" {
  set_time_limit(120s)
  tab = paused_after(0)
  tab.resize(1280, 800)
  tab.click("1 lesson at risk")
  tab.click("Yaruu school")
  expect tab.texts(css(".details h2")) == ["Yaruu school"]
  expect tab.has_text(css(".details header"), "Your latest news left there on")
  expect can_be_seen(tab, css(".details header"))
  tab.click("1 lesson at risk")
  expect can_be_seen(tab, queue_row(12))
  look_at(tab, :vehicle(:north_mail))
  expect tab.texts(css(".details h2")) == ["North mail"] and can_be_seen(tab, css(".details h2"))

  tab.click("Uliastai library")
  tab.scroll_by(css(".side"), 0, 200)
  expect not can_be_seen(tab, css(".details h2"))
  tab.click("Next day")
  expect not can_be_seen(tab, css(".details h2"))
}

test "whatever she chooses, its name is in view, however far the last choice was scrolled" {
  set_time_limit(120s)
  tab = paused_after(0)
  tab.resize(1280, 800)
  on_the_map = schools.map(school => "{school.label} school")
    + Line.all.map(line => "{line.label} on the map")
    + Road.all.map(road => "Road {road.label()}")
  for target in on_the_map + Line.all.map(line => css("[data-line={line.name}]")) {
    look_at(tab, :library(town))
    expect can_be_seen(tab, css(".details h2"))
    tab.scroll_by(css(".side"), 0, 2000)
    expect not can_be_seen(tab, css(".details h2"))
    tab.press_in(target, "enter")
    expect can_be_seen(tab, css(".details h2"))
    tab.scroll_by(css(".side"), 0, 2000)
  }
}
