import test_tabs { css }
import ./helpers { known_count, paused_after, skip_days, true_count, world_after }
import ./province { schools }

with test_tabs

test "each school's details count its books, in truth or as the town knows them" {
  (tab, world) = (paused_after(6), world_after(6))
  is_known = each(false, true)
  if is_known { tab.click("As you know it") }
  for school in schools {
    count = if is_known { known_count(world, school) } else { true_count(world, school) }
    tab.click("{school.label} school")
    expect tab.count(css(".shelf i")) == count.waits.size
    expect tab.count(css(".awaited li")) == count.awaited
    expect tab.is_visible("You can't see this drive from town.") == is_known
  }
}

test "a school shows the parts that have come, before the town hears of them" {
  tab = paused_after(0)
  tab.press_in("Otgon school", "enter")

  // The South mail brought four of a book's six parts, and isn't back yet.
  expect tab.count(css(".awaited .arrived")) == 4 and tab.count(css(".awaited .confirmed")) == 0
}

test "a vehicle's details list what it carries" {
  tab = paused_after(0)
  tab.click(css("[data-line=otgon_bus]"))
  expect tab.texts(css(".drive li small"))
    == ["parts 1, 2, 3, 4 of 4 → Otgon", "parts 1, 2, 3, 4, 5, 6 of 6 → Otgon"]
}

test "a school's drive gives the numbers of the parts that wait there" {
  tab = paused_after(8)
  tab.press_in("Aldarkhaan school", "enter")
  expect tab.texts(css(".drive li")) == [
    "First Steps in English request, must be kept",
    "Olympiad Problems parts 1, 2, 3, 4, 5 of 5 → Urgamal",
    "Mongol Script parts 1, 2 of 5 → Urgamal",
  ]
}

test "a long list of parts wraps, and leaves its book's title on one line" {
  tab = paused_after(14)
  tab.press_in(css("[data-line=otgon_bus]"), "enter")
  expect tab.is_visible("parts 1, 2, 3, 4, 5, 6, 7, 8 of 8 → Tsagaankhairkhan")
  expect tab.bounding_boxes(css(".drive .book")).all(title => title.height < 25.0)
  expect not tab.overflows_horizontally(css(".details"))
}

test "a rushed request goes to the top of the queue, and back when it's pressed again" {
  tab = paused_after(0)
  tab.click("Uliastai library")
  queue = tab.texts(css(".queue li"))
  tab.click(css(".queue li:last-child button"))
  expect tab.texts(css(".queue li")) == queue[queue.size - 1..] + queue[..queue.size - 1]
  tab.click(css(".queue li:first-child button"))
  expect tab.texts(css(".queue li")) == queue
}

test "a bus leaves with the load that was shown for it" {
  tab = paused_after(1)
  tab.click(css("[data-line=west_bus]"))
  planned = tab.texts(css(".next-load .book"))
  tab.click("Play")
  test_tabs.wait(600ms)
  expect planned != [] and tab.texts(css(".drive .book")) == planned
}

test "a load that's shown leaves out the parts that an earlier bus will take" {
  // On 13 December the Ider bus leaves for Tosontsengel an hour before the North mail.
  tab = paused_after(11)
  tab.click(css("[data-line=north_mail]"))
  planned = tab.texts(css(".next-load .book"))
  tab.click("Next day")
  expect planned != [] and tab.texts(css(".drive .book")) == planned
}
