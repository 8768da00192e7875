import test_tabs { BrowserTab, css }
import ./cargo { Request }
import ./catalog { Subject }
import ./helpers { known_count, true_count, world_after }
import ./page_helpers { ask_for, look_at, paused_after, send_blizzard, skip_days }
import ./policy { Policy }
import ./province { schools, town }
import ./winter { Winter }

with test_tabs

fn mean(hours: [Int]) -> Text {
  if hours.is_empty() { return "–" }
  "{((F64(hours.sum()) / F64(hours.size)).round() / 24.0).to_fixed(1)} days"
}

test "each school's figures and dots agree with its shelf, and with the town's last report" {
  days = each(0, 11)
  (tab, world) = (paused_after(days), world_after(days))
  for i, school in schools {
    (known, truth) = (known_count(world, school), true_count(world, school))
    row = "tbody tr:nth-child({i + 1})"
    expect tab.texts(css("{row} .age"))
      == [mean([world.now() - world.network.report(:library(town), school).written])]
    expect tab.texts(css("{row} .pair")) == [
      "{known.awaited} / {truth.awaited}",
      "{known.waits.size} / {truth.waits.size}",
      "{mean(known.waits)} / {mean(truth.waits)}",
    ]
    expect tab.count(css("{row} .dots i")) == truth.waits.size
    expect tab.count(css("{row} .dots .confirmed")) == known.waits.size
  }
}

test "a dot's place on the fortnight's axis is its delivery time" {
  tab = paused_after(0)
  axis = tab.bounding_box(css("tbody tr:first-child .dots"))
  dot = tab.bounding_box(css("[data-tip='The Horse Doctor: 9.1 days']"))
  expect ((dot.x + dot.width / 2.0 - axis.x) / axis.width * 14.0 - 9.1).abs() < 0.1
}

test "a request can be looked up, and shows a delivery that the town hasn't heard of" {
  tab = paused_after(0)
  tab.click("Every request")
  tab.type(css("input[type=search]"), "urgamal horse doctor")
  test_tabs.wait(1s)
  expect tab.texts(css(".stage")) == ["Readable, unknown to you"]
  expect tab.texts(css(".wait")) == ["9.1 days"]
  expect tab.count(css("td .arrived")) == 7
}

// The Lesson cell of the one request that has these words.
fn lesson(tab: BrowserTab, words: Str) -> List<Text> {
  tab.type(css("input[type=search]"), words)
  test_tabs.wait(1s)
  expect tab.count(css("tbody tr")) == 1
  tab.texts(css(".lesson > *"))
}

test "a lesson has the truth once it has begun, which her verdict may take days to catch up with" {
  set_time_limit(120s)
  tab = paused_after(1)
  tab.click("Every request")
  expect lesson(tab, "yaruu history revision") == ["3 Dec", "On course"]
  for _ in 3..=7 {
    skip_days(tab, 1)
    expect lesson(tab, "yaruu history revision") == ["3 Dec", "No word yet", "Truth: in time"]
  }

  skip_days(tab, 1)
  expect lesson(tab, "yaruu history revision") == ["3 Dec", "In time", "Truth: in time"]
}

test "a book that's confirmed after its lesson began has missed it" {
  tab = paused_after(2)
  tab.click("Every request")
  expect lesson(tab, "otgon first steps") == ["1 Dec", "No word yet", "Truth: missed"]
  skip_days(tab, 1)
  expect lesson(tab, "otgon first steps") == ["1 Dec", "Missed", "Truth: missed"]
  expect tab.texts(css(".stage")) == ["Readable and confirmed"]
}

test "asking for a book moves the school's later lessons, and has no verdict until the town hears" {
  set_time_limit(120s)
  tab = paused_after(0)
  look_at(tab, :library(:ider))
  ask_for(tab, :atlas)
  tab.click("Every request")
  expect lesson(tab, "ider school atlas") == ["8 Dec"]
  skip_days(tab, 8)
  expect lesson(tab, "ider school atlas") == ["8 Dec", "Truth: missed"]
  skip_days(tab, 1)
  expect lesson(tab, "ider school atlas") == ["8 Dec", "Missed", "Truth: missed"]
  skip_days(tab, 1)
  expect lesson(tab, "ider writing an essay") == []
  expect lesson(tab, "ider herds in a dzud") == ["17 Dec"]
}

// The table's waits in order: all books, those beyond the passes, and then each subject's.
fn average_waits(world: Winter) -> List<Int> {
  all = world.network.requests
  groups = [all, all.filter(request => request.school is :otgon | :tosontsengel)]
    + Subject.all.map(subject => all.filter(request => request.book.subject == subject))
  groups.map(group => {
    total = group.sum(request => finish(world, request) - request.asked)
    (F64(total) / F64(group.size)).round().to_int() else panic("The group is empty.")
  })
}

fn finish(world: Winter, request: Request) -> Int {
  shelf = world.network.shelf(request.school)
  request.parts().map(part => shelf.arrivals.get(part) else world.now()).max() else 0
}

test "a rival's row has its own winter's waits, and how far they are from yours" {
  set_time_limit(120s)
  tab = paused_after(20)
  tab.click("What if?")
  yours = average_waits(world_after(20))
  theirs = average_waits(world_after(20, policy: Policy { copies: :always }))
  expect yours != theirs
  readable = schools.sum(school => true_count(world_after(20), school).waits.size)
  expect tab.texts(css("tbody tr:first-child > *"))[..2] == ["Your winter", "{readable}"]
  never_copied = tab.texts(css("tbody tr > :nth-child(3)")).map(cell => cell == "0")
  expect never_copied == [false, false, false, true, false, false]
  expect tab.texts(css("tbody tr:first-child > *"))[4..] == yours.map(hours => mean([hours]))
  for i, cell in tab.texts(css("tbody tr:nth-child(5) > *"))[4..] {
    gap = theirs[i] - yours[i]
    note = if gap > 0 { "+{gap} h " } else if gap < 0 { "−{-gap} h " } else { "" }
    expect cell == note + mean([theirs[i]])
  }
}

test "the rivals join a new winter, and suffer the same blizzard" {
  tab = paused_after(0)
  tab.click("New winter")
  tab.type("Drives on the vehicles", "small")
  tab.click(css("dialog input[type=checkbox]"))
  tab.click("Begin")
  send_blizzard(tab, :west_road)
  skip_days(tab, 6)
  tab.click("What if?")
  expect tab.texts(css("tbody tr:nth-child(2) > *"))[1..]
    == tab.texts(css("tbody tr:nth-child(1) > *"))[1..]
}
