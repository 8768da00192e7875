// The views could still draw from `truth` where they should draw from `shown`, so these tests read
// "As you know it" back from the page, all through a winter.
import test_tabs { BrowserTab, css }
import ./calendar { day, opening }
import ./catalog { Book }
import ./helpers { known_count, world_after }
import ./page_helpers { ask_for_next_book, look_at, paused_after, skip_days }
import ./policy { Policy }
import ./province { Line, Place, schools, town }
import ./setup { DriveSize, Setup, first_setup }
import ./weather { Severity }
import ./winter { Winter }

with test_tabs

fn replay_with(severity: Severity, drives: DriveSize) -> BrowserTab {
  tab = paused_after(0)
  tab.click("New winter")
  tab.type("Weather", severity.name)
  tab.type("Drives on the vehicles", drives.name)
  tab.click(css("dialog input[type=checkbox]"))
  tab.click("Begin")
  tab.click("Pause")
  tab
}

fn expect_only_old_news(tab: BrowserTab, world: Winter, school: Place) {
  report = world.network.report(:library(town), school)
  heard = world.network.shelf(town).arrivals.keys().map(file => file.errand())
  asked = heard.filter(request => request.school == school)
  awaited = asked.filter(request => not request.parts().all(part => report.receipts.has(part)))
  arrived = awaited.map(request => request.parts().count(part => report.receipts.has(part)))

  on_map = "[data-school={school.name}]"
  age = calendar.roughly(world.now() - report.written)
  overflow: List<Text> = if awaited.size > 8 { ["+{awaited.size - 8}"] } else { [] }
  expect tab.texts(css("{on_map} .news")) == ["news {age} old"] + overflow
  expect tab.count(css("{on_map} .spine")) == min(awaited.size, 8)
  for i, request in awaited[..min(awaited.size, 8)] {
    pages = css("{on_map} .spine:nth-of-type({i + 1}) .pages")
    expect tab.attribute(pages, "height") == "{18 * arrived[i] / request.book.parts}"
  }

  look_at(tab, :library(school))
  expect tab.has_text(css(".details header"), "{calendar.date(report.written)}, {age} ago")
  expect tab.texts(css(".details .awaited .book")) == awaited.map(request => "{request.book.title}")
  expect tab.count(css(".details .arrived")) == arrived.sum()
  expect tab.count(css(".details .confirmed")) == arrived.sum()
  readable = asked.size - awaited.size
  expect tab.count(css(".details .shelf i")) == readable
  expect tab.texts(css(".details h3"))
    == ["{readable.with_noun("book", "books")} readable", "{awaited.size} awaited", "Drive"]
  expect tab.count(css(".details .drive li")) == 0
}

test "through a winter, the town's lens has each school as its last report left it" {
  set_time_limit(120s)
  (severity, drives) = each((Severity.dzud, DriveSize.small), (Severity.mild, DriveSize.large))
  tab = replay_with(severity, drives)
  var world = Winter(Setup { ..first_setup, severity, drives })
  world.run_until(opening, Policy {})

  // This gives Urgamal more awaited books than the map has room for.
  look_at(tab, :library(:urgamal))
  for book in Book.all.filter(book => not world.has_asked(:urgamal, book))[..20] {
    expect ask_for_next_book(tab) == book
    world.meddle(:wish(:urgamal, book))
  }

  tab.click("As you know it")
  for days in 0..=77 by 11 {
    world.run_until(opening + days * day, Policy {})
    for school in schools { expect_only_old_news(tab, world, school) }

    look_at(tab, :library(town))
    expect tab.count(css(".queue li")) == schools.sum(school => known_count(world, school).awaited)
    at_home = Line.all.count(line => world.network.position(:vehicle(line)) == :at(town))
    expect tab.count(css(".fleet .gauge:not(.unseen)")) == at_home
    tab.click("Journal")
    expect tab.count(css(".journal > li")) > 0
      and not tab.has_text(css(".journal"), "out of your sight")
    skip_days(tab, 11)
  }
}

// All the text and the marks on the map, the vehicles' cards, each thing's details and the journal.
fn all_but_the_tables(tab: BrowserTab) -> List<Text> {
  var shown =
    tab.texts(css(".map-bar .at-risk")) + tab.texts(css(".map svg")) + tab.texts(css(".fleet"))
  for mark in [".parcel", ".spine", ".fleet i"] { shown.push("{tab.count(css(mark))} of {mark}") }
  for school in schools {
    look_at(tab, :library(school))
    shown.append(tab.texts(css(".details")))
  }

  for line in Line.all {
    look_at(tab, :vehicle(line))
    shown.append(tab.texts(css(".details")))
  }

  look_at(tab, :library(town))
  shown.append(tab.texts(css(".details")))
  tab.click("Journal")
  shown + tab.texts(css(".journal"))
}

test "erasing far drives and asking for books changes nothing in the town's lens" {
  set_time_limit(120s)
  days = each(2, 17)
  (tab, world) = (paused_after(days), world_after(days))
  in_truth = all_but_the_tables(tab)
  tab.click("As you know it")
  in_town = all_but_the_tables(tab)

  tab.click("As it really is")
  for line in Line.all.filter(line => world.network.position(:vehicle(line)) != :at(town)) {
    look_at(tab, :vehicle(line))
    if tab.is_enabled("Erase all that can be erased") { tab.click("Erase all that can be erased") }
  }

  for school in schools {
    look_at(tab, :library(school))
    ask_for_next_book(tab)
  }

  expect all_but_the_tables(tab) != in_truth
  tab.click("As you know it")
  expect all_but_the_tables(tab) == in_town
}
