// What the tests do on the page, and how they read it back.
import test_tabs { BrowserTab, css, open_blank_tab, open_tab }
import ./catalog { Book }
import ./network { Carrier }
import ./province { Place, Road, town }

pub fn paused_after(days: Int, browser: Str = "tab") -> BrowserTab {
  tab = open_tab("/", browser: browser)
  tab.click("Pause")
  skip_days(tab, days)
  tab
}

// A visit that finds this saved winter.
pub fn resumed(saved: Str) -> BrowserTab {
  tab = open_blank_tab()
  tab.store(:local, "winter", saved)
  tab.visit("/")
  tab
}

pub fn skip_days(tab: BrowserTab, days: Int) {
  for _ in 0..days { tab.click("Next day") }
}

// Opens its details. A library is chosen by the keyboard, since a vehicle may be parked over it.
pub fn look_at(tab: BrowserTab, carrier: Carrier) {
  match carrier {
    :library(place) if place == town => tab.press_in("Uliastai library", "enter")
    :library(school) => tab.press_in("{school.label} school", "enter")
    :vehicle(line) => tab.click(css("[data-line={line.name}]"))
  }
}

pub fn give(tab: BrowserTab, carrier: Carrier, megabytes: Int) {
  look_at(tab, carrier)
  tab.type("Drive size", "{megabytes}")
}

pub fn send_blizzard(tab: BrowserTab, road: Road) {
  tab.press_in("Road {road.label()}", "enter")
  tab.click("Send a blizzard")
}

// These two ask at the school that she's looking at.
pub fn ask_for(tab: BrowserTab, book: Book) {
  tab.type("Book to ask for", book.name)
  tab.click("Ask for it")
}

pub fn ask_for_next_book(tab: BrowserTab) -> ignorable Book {
  name = tab.attribute(css("form option:nth-of-type(2)"), "value") else panic("None is offered.")
  book = Book.from_name(name) else panic("That's no book.")
  ask_for(tab, book)
  book
}

pub fn clock(tab: BrowserTab) -> Text { tab.texts(css(".clock p")).join(" ") }

pub fn totals(tab: BrowserTab) -> List<Text> { tab.texts(css("[role=status] dd")) }

// What the town's queue says of a book. The school's own list has to agree, if it has the book.
pub fn prospects(tab: BrowserTab, title: Str, school: Place) -> List<Text> {
  lines = css("li:has([aria-label='Rush {title} to {school.label}']) .prospects p")
  look_at(tab, :library(school))
  at_school = tab.texts(lines)
  look_at(tab, :library(town))
  is_awaited = tab.attribute("As you know it", "aria-pressed") == "true" or at_school != []
  if is_awaited { expect at_school == tab.texts(lines) }
  tab.texts(lines)
}

pub data ShownEntry { when: Text, headline: Text, books: List<Text> }

// The journal's latest entry that has these words in its time and headline.
pub fn latest_entry(tab: BrowserTab, words: Str) -> ShownEntry {
  tab.click("Journal")
  times = tab.texts(css(".when"))
  for at, headline in tab.texts(css(".headline")) {
    if "{times[at]} {headline}".contains(words) {
      books = tab.texts(css(".journal > li:nth-child({at + 1}) li"))
      return ShownEntry { when: times[at], headline, books }
    }
  }

  panic("The journal has no such entry.")
}
