import test_tabs { BrowserTab, css }
import ./calendar { date, day, spring, time }
import ./cargo { Cargo }
import ./helpers { world_after }
import ./network { Carrier }
import ./page_helpers { latest_entry, look_at, paused_after, skip_days }
import ./policy { Policy }
import ./province { Line, town }

with test_tabs

test "the journal begins with the latest load, and explains its second copies" {
  tab = paused_after(0)
  expect tab.texts(css(".headline"))[..2]
    == ["North mail left with 14 parts", "Ider bus left with 11 parts"]
  why = "Second copy, backing up the Ider bus. Expected to save 5.3 days."
  expect tab.texts(css(".journal > li:first-child li")) == [
    "History Revision 4 of 4 → Yaruu",
    "First Aid in the Cold 3 of 3 → Tosontsengel {why}",
    "The Clear Tamir 5 of 5 → Tosontsengel {why}",
    "My Native Land 2 of 2 → Urgamal",
  ]
}

test "the town's journal leaves out what happened elsewhere" {
  tab = paused_after(0)
  delivery = "Urgamal can read “The Horse Doctor”, after 9.1 days"
  expect tab.is_visible(delivery)
  tab.click("As you know it")
  expect not tab.is_visible(delivery) and tab.is_visible("North mail left with 14 parts")
}

test "the journal shows the last 40 entries that its lens can see" {
  set_time_limit(120s)
  tab = paused_after(30)
  for (lens, when, oldest) in [
    ("As it really is", "24 Dec, 19:00 · out of your sight", "Receipts let Urgamal erase 1 copy"),
    ("As you know it", "17 Dec, 21:00", "Ider bus is back with news and 3 new requests"),
  ] {
    tab.click(lens)
    expect tab.count(css(".journal > li")) == 40
    expect tab.texts(css(".when"))[39] == when and tab.texts(css(".headline"))[39] == oldest
  }
}

test "a full drive says how much it left behind" {
  // The South mail took four of a book's six parts, and the Otgon bus two of another's six.
  full = paused_after(0).texts(css(".leftovers")).filter(text => text.starts_with("Drive full"))
  expect full[..2] == ["Drive full: no room for 2 parts.", "Drive full: no room for 4 parts."]
}

test "a bus that comes home with parts lists them, and says which school had no room" {
  tab = paused_after(8)
  tab.click(each("As it really is", "As you know it"))
  back = "West bus is back with news and 1 new request"
  expect tab.texts(css(".journal > li", showing: "West bus is back"))[..2] == [
    "9 Dec, 04:00 {back} Brought back, since Aldarkhaan had no room: Mongol Script 3 of 5 → Urgamal",
    "6 Dec, 04:00 {back}",
  ]
}

test "parts that rode back go again for that reason, in the next load and then in the journal" {
  tab = paused_after(10)
  again = "Mongol Script 3 of 5 → Urgamal Sent again, since Aldarkhaan had no room for it."
  look_at(tab, :vehicle(:west_bus))
  expect tab.texts(css(".next-load li")).has(again)
  skip_days(tab, 1)
  expect latest_entry(tab, "11 Dec, 10:00 West bus left").books.has(again)
}

test "when both copies ride back, the school of the later one is named" {
  tab = paused_after(15)
  stars = "Stars over the Steppe 2 of 6 → Urgamal"
  expect latest_entry(tab, "15 Dec, 04:00 West bus is back").books.has(stars)
  expect latest_entry(tab, "15 Dec, 13:00 North mail is back").books.has(stars)
  skip_days(tab, 2)
  expect latest_entry(tab, "17 Dec, 08:00 North mail left").books
    .has("{stars} Sent again, since Yaruu had no room for it.")
  expect latest_entry(tab, "17 Dec, 10:00 West bus left").books
    .any(book => book.starts_with("{stars} Second copy, backing up the North mail. Expected to"))
}

test "a part that rode back while another copy was on its way goes again for want of a receipt" {
  set_time_limit(120s)
  tab = paused_after(38)
  expect latest_entry(tab, "8 Jan, 04:00 West bus is back").books
    .any(book => book.starts_with("Writing an Essay"))
  skip_days(tab, 10)
  expect latest_entry(tab, "18 Jan, 08:00 North mail left").books.any(book => {
    book.starts_with("Writing an Essay") and book.ends_with("Sent again, since no receipt came.")
  })
}

// What a homecoming's entry has to say after its headline.
fn listed(line: Line, parts: [Cargo]) -> Text {
  if parts.is_empty() { return "" }
  var text =
    " Brought back, since {if line == :west_bus { "Aldarkhaan" } else { "Yaruu" }} had no room:"
  for request in Set.of(parts.map(part => part.errand())) {
    count = parts.count(part => part.errand() == request)
    text += " {request.book.title} {count} of {request.book.parts} → {request.school.label}"
  }

  text
}

test "all winter, each homecoming lists just what was aboard with no receipt in town" {
  set_time_limit(120s)
  tab = paused_after(0)
  var world = world_after(0), counts = List<Int>()
  while world.now() < spring {
    before = copy world.network
    if before.now % day == 9 { tab.click("Next day") }
    world.run_until(before.now + 1, Policy {})
    for line in Line.all {
      vehicle = Carrier.vehicle(line)
      if before.position(vehicle) == :at(town) or world.network.position(vehicle) != :at(town) {
        continue
      }

      parts = before.drive(vehicle).files
        .filter(file => not world.network.has_receipt(:library(town), file))
      when = "{date(world.now())}, {time(world.now())} {line.label} is back"
      [entry] = tab.texts(css(".journal > li")).filter(entry => entry.starts_with(when))
        else panic("The journal doesn't have this homecoming once.")
      list = entry.cut_text(" request").1 else panic("The headline has changed.")
      expect (list.strip_prefix("s") else list) == listed(line, parts)
      if not parts.is_empty() { counts.push(parts.size) }
    }
  }

  expect (counts.size, counts.sum()) == (20, 49)
}
