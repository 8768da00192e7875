import test_tabs { BrowserTab, css }
import ./calendar { opening, spring }
import ./helpers { known_count, true_count, world_after }
import ./knowledge
import ./page_helpers {
  latest_entry, look_at, paused_after, prospects, resumed, send_blizzard, skip_days, totals,
}
import ./province { schools }
import ./setup { first_setup }

with test_tabs

test "each school's details count its books, in truth or as the town knows them" {
  set_time_limit(120s)
  (tab, world) = (paused_after(6), world_after(6))
  is_known = each(false, true)
  if is_known { tab.click("As you know it") }
  for school in schools {
    count = if is_known { known_count(world, school) } else { true_count(world, school) }
    tab.click("{school.label} school")
    expect tab.count(css(".shelf i")) == count.waits.size
    expect tab.count(css(".awaited li")) == count.awaited
    expect tab.is_visible("You can't see this drive from town.") == is_known
  }
}

test "a school shows the parts that have come, before the town hears of them" {
  tab = paused_after(0)
  look_at(tab, :library(:otgon))

  // The South mail brought four of a book's six parts, and isn't back yet.
  expect tab.count(css(".awaited .arrived")) == 4 and tab.count(css(".awaited .confirmed")) == 0
}

test "a vehicle's details list what it carries" {
  tab = paused_after(0)
  look_at(tab, :vehicle(:otgon_bus))
  expect tab.texts(css(".drive li small"))
    == ["parts 1, 2, 3, 4 of 4 → Otgon", "parts 1, 2, 3, 4, 5, 6 of 6 → Otgon"]
}

test "a school's drive gives the numbers of the parts that wait there" {
  tab = paused_after(8)
  look_at(tab, :library(:aldarkhaan))
  expect tab.texts(css(".drive li")) == [
    "First Steps in English request, must be kept",
    "Olympiad Problems parts 1, 2, 3, 4, 5 of 5 → Urgamal",
    "Mongol Script parts 1, 2 of 5 → Urgamal",
  ]
}

test "a long list of parts wraps, and leaves its book's title on one line" {
  set_time_limit(120s)
  tab = paused_after(14)
  look_at(tab, :vehicle(:otgon_bus))
  expect tab.is_visible("parts 1, 2, 3, 4, 5, 6, 7, 8 of 8 → Tsagaankhairkhan")
  expect tab.bounding_boxes(css(".drive .book")).all(title => title.height < 25.0)
  expect not tab.overflows_horizontally(css(".details"))
}

test "a rushed request goes to the top of the queue, and back when it's pressed again" {
  tab = paused_after(0)
  tab.click("Uliastai library")
  (books, queue) = (css(".queue li > :first-child"), tab.texts(css(".queue li")))
  order = tab.texts(books)
  tab.click(css(".queue li:last-child button"))
  expect tab.texts(books) == order[order.size - 1..] + order[..order.size - 1]
  tab.click(css(".queue li:first-child button"))
  expect tab.texts(css(".queue li")) == queue
}

test "a bus leaves with the load that was shown for it" {
  tab = paused_after(1)
  look_at(tab, :vehicle(:west_bus))
  planned = tab.texts(css(".next-load .book"))
  tab.click("Play")
  test_tabs.wait(600ms)
  expect planned != [] and tab.texts(css(".drive .book")) == planned
}

test "a load that's shown leaves out the parts that an earlier bus will take" {
  // On 13 December the Ider bus leaves for Tosontsengel an hour before the North mail.
  tab = paused_after(11)
  look_at(tab, :vehicle(:north_mail))
  planned = tab.texts(css(".next-load .book"))
  tab.click("Next day")
  expect planned != [] and tab.texts(css(".drive .book")) == planned
}

test "under both lenses, each book that the town was asked for says when it's due" {
  tab = paused_after(0)
  tab.click(each("As it really is", "As you know it"))
  expect prospects(tab, "Olympiad Problems", :aldarkhaan)
    == ["5 waiting. Due 2 Dec, 18:00", "Lesson on 4 Dec: On course"]
  expect prospects(tab, "The Clear Tamir", :tosontsengel)
    == ["5 on their way. Due 1 Dec, 22:00, or 4 Dec, 21:00 with snow", "Lesson on 3 Dec: At risk"]
  expect prospects(tab, "My Native Land", :urgamal)
    == ["2 on their way. Due 5 Dec, 23:00", "Lesson on 7 Dec: On course"]
  expect prospects(tab, "Writing an Essay", :tsagaankhairkhan)
    == ["2 on their way. Due 27 Nov, 14:00"]
  expect prospects(tab, "The Secret History", :tsagaankhairkhan)
    == ["2 on their way, 4 waiting. No date"]
  expect tab.count(css(".queue li")) == 13 and tab.count(css(".queue .due")) == 13
  expect tab.has_text(css(".details"), "is an estimate")
  look_at(tab, :library(:aldarkhaan))
  expect tab.has_text(css(".details"), "is an estimate")
}

test "in truth, a school's list has a due time for just the requests that have reached town" {
  (tab, world) = (paused_after(6), world_after(6))
  var unheard = 0
  for school in schools {
    look_at(tab, :library(school))
    awaited = knowledge.in_truth(world.network).awaited_at(school)
    heard = awaited.filter(request => world.network.has_arrived(:request(request)))
    expect tab.texts(css(".awaited li:has(.due) .book")) == heard.map(it => "{it.book.title}")
    unheard += awaited.size - heard.size
  }

  expect unheard > 0
}

test "a second copy can bring a book forward, and news without it makes a book overdue" {
  tab = paused_after(2)
  expect prospects(tab, "My Native Land", :urgamal)
    == ["2 on their way. Due 4 Dec, 17:00", "Lesson on 7 Dec: On course"]
  expect prospects(tab, "First Steps in English", :otgon)
    == ["4 confirmed, 2 on their way. Overdue", "Lesson on 1 Dec: No word yet"]
  expect tab.count(css(".at-risk")) == 0
  look_at(tab, :library(:otgon))
  expect tab.has_text(css(".details header"), "left there on 30 Nov")
}

test "a rush, or putting lessons first, shows at once in the due times, and they come true" {
  set_time_limit(120s)
  tab = paused_after(27)
  expect prospects(tab, "Mongol Script", :yaruu)
    == ["5 waiting. Due 2 Jan, 15:00, or 6 Jan, 15:00 with snow", "Lesson on 31 Dec: At risk"]
  expect tab.texts(css(".at-risk")) == ["1 lesson at risk"]
  expect prospects(tab, "My Native Land", :yaruu) == ["1 confirmed, 1 waiting. Due 29 Dec, 15:00"]
  if each(true, false) {
    tab.click("Rush Mongol Script to Yaruu")
  } else {
    for target in ["Priorities", "Lessons first"] { tab.click(target) }
  }

  expect prospects(tab, "Mongol Script", :yaruu)
    == ["5 waiting. Due 29 Dec, 15:00", "Lesson on 31 Dec: On course"]
  expect tab.count(css(".at-risk")) == 0
  expect prospects(tab, "My Native Land", :yaruu)
    == ["1 confirmed, 1 waiting. Due 2 Jan, 15:00, or 6 Jan, 15:00 with snow"]
  skip_days(tab, 2)
  expect latest_entry(tab, "Yaruu can read “Mongol Script”").when
    == "29 Dec, 15:00 · out of your sight"
}

test "a lesson is missed without any news, if its parts only leave as it begins" {
  tab = paused_after(4)
  expect prospects(tab, "The Lambing Season", :tsagaankhairkhan)
    == ["4 waiting. Due 6 Dec, 14:00, or 9 Dec, 14:00 with snow", "Lesson on 6 Dec: At risk"]
  skip_days(tab, 1)
  expect prospects(tab, "The Lambing Season", :tsagaankhairkhan)
    == ["4 on their way. Due 6 Dec, 14:00", "Lesson on 6 Dec: Missed"]
  look_at(tab, :library(:tsagaankhairkhan))
  expect tab.has_text(css(".details header"), "left there on 3 Dec")
}

const lenses: List<Text> = ["As you know it", "As it really is"]

fn left_alone(seed: Int, hours: Int) -> BrowserTab {
  resumed(
    `{"history":{"setup":{"seed":`
      + "{seed}"
      + `,"severity":"hard","drives":"medium"},`
      + `"moves":[{"wait":`
      + "{hours}"
      + `}]},"lens":"truth"}`
  )
}

test "snow that would cancel the Dune mail puts a book off until its next trip" {
  set_time_limit(120s)
  tab = paused_after(2)
  send_blizzard(tab, :south_dunes)
  for lens in lenses {
    tab.click(lens)
    expect prospects(tab, "My Native Land", :urgamal)
      == ["2 on their way. Due 4 Dec, 17:00, or 8 Dec, 17:00 with snow", "Lesson on 7 Dec: At risk"]
    expect tab.texts(css(".at-risk")) == ["1 lesson at risk"]
  }

  skip_days(tab, 6)
  expect latest_entry(tab, "Urgamal can read “My Native Land”").when
    == "8 Dec, 17:00 · out of your sight"
}

test "snow that would cancel a bus in town, or keep the Dune mail away, gives a later time" {
  set_time_limit(120s)
  tab = left_alone(1, 1872)
  for lens in lenses {
    tab.click(lens)
    for (title, school, due) in [
      ("My Native Land", Place.aldarkhaan, ". Due 18 Feb, 18:00, or 21 Feb, 18:00 with snow"),
      ("Olympiad Problems", Place.urgamal, ". Due 18 Feb, 17:00, or 22 Feb, 17:00 with snow"),
    ] {
      shown = prospects(tab, title, school)
      expect shown[0].ends_with(due) and shown[1] == "Lesson on 21 Feb: At risk"
    }

    expect tab.texts(css(".at-risk")) == ["2 lessons at risk"]
  }

  skip_days(tab, 6)
  expect latest_entry(tab, "Aldarkhaan can read “My Native Land”").when
    == "21 Feb, 18:00 · out of your sight"
  expect latest_entry(tab, "Urgamal can read “Olympiad Problems”").when
    == "22 Feb, 17:00 · out of your sight"
}

test "a bus that would be snowed in misses the trips that fall due meanwhile" {
  set_time_limit(120s)
  tab = paused_after(39)
  send_blizzard(tab, :north_pass)
  for lens in lenses {
    tab.click(lens)
    shown = prospects(tab, "Picture Dictionary", :ider)
    expect shown[0].ends_with("1 waiting. Due 12 Jan, 12:00, or 18 Jan, 12:00 with snow")
    expect shown[1] == "Lesson on 14 Jan: At risk"
  }
}

test "a warning doesn't count for a road out of town that she can see it hasn't shut" {
  tab = paused_after(8)
  tab.press_in("Road Uliastai – Aldarkhaan", "enter")
  expect tab.is_visible("The radio has a snow warning for this road.")
  for lens in lenses {
    tab.click(lens)
    shown = prospects(tab, "The Epic of Jangar", :aldarkhaan)
    expect shown[0].ends_with(". Due 11 Dec, 18:00") and shown[1].ends_with(": On course")
  }
}

test "a book that snow would leave without a place by spring isn't on course" {
  set_time_limit(120s)
  tab = left_alone(3, 2064)
  for lens in lenses {
    tab.click(lens)
    shown = prospects(tab, "My Native Land", :aldarkhaan)
    expect shown[0].ends_with(". Due 27 Feb, 18:00, or no date with snow")
    expect shown[1] == "Lesson on 2 Mar: At risk"
  }
}

test "a second copy's worth counts on a trip that snow will stop, though the due time doesn't" {
  set_time_limit(120s)
  tab = paused_after(0)
  send_blizzard(tab, :south_dunes)
  skip_days(tab, 1)
  expect prospects(tab, "My Native Land", :urgamal)
    == ["2 on their way. Due 5 Dec, 23:00, or 9 Dec, 23:00 with snow", "Lesson on 7 Dec: At risk"]
  backup = "My Native Land 2 of 2 → Urgamal "
    + "Second copy, backing up the North mail. Expected to save 1.5 days."
  look_at(tab, :vehicle(:west_bus))
  expect tab.texts(css(".next-load li")).has(backup)

  skip_days(tab, 1)
  expect latest_entry(tab, "2 Dec, 10:00 West bus left").books.has(backup)
  expect prospects(tab, "My Native Land", :urgamal)[0]
    == "2 on their way. Due 4 Dec, 17:00, or 8 Dec, 17:00 with snow"
  skip_days(tab, 6)
  expect latest_entry(tab, "Urgamal can read “My Native Land”").when
    == "8 Dec, 17:00 · out of your sight"
}

test "a road out of town that's shut now puts off the due time itself" {
  set_time_limit(120s)
  tab = paused_after(0)
  send_blizzard(tab, :west_road)
  for lens in lenses {
    tab.click(lens)
    expect prospects(tab, "Olympiad Problems", :aldarkhaan)
      == ["5 waiting. Due 5 Dec, 18:00", "Lesson on 4 Dec: At risk"]
    expect tab.texts(css(".at-risk")) == ["2 lessons at risk"]
  }

  skip_days(tab, 5)
  expect latest_entry(tab, "Aldarkhaan can read “Olympiad Problems”").when
    == "5 Dec, 18:00 · out of your sight"
}

test "in spring, a lesson in March keeps its verdict, and isn't in the totals" {
  set_time_limit(120s)
  tab = left_alone(first_setup.seed, spring - opening)
  expect tab.texts(css(".at-risk")) == ["2 lessons at risk"] and totals(tab)[4] == "47 of 71"
  expect prospects(tab, "The Entrance Exam", :urgamal)
    == ["6 on their way. Due 2 Mar, 17:00", "Lesson on 2 Mar: At risk"]
  expect prospects(tab, "Kitchen Chemistry", :shiluustei)
    == ["4 waiting. No date", "Lesson on 1 Mar: At risk"]
}
