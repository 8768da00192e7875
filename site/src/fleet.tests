import test_tabs { css }
import ./page_helpers { latest_entry, paused_after, send_blizzard, skip_days }

with test_tabs

test "each card says where its vehicle is, and draws the files on its drive" {
  tab = paused_after(0)

  // The Otgon bus left with fourteen parts, and has delivered four.
  expect tab.texts(css("[data-line=otgon_bus] small")) == ["80/112 MB"]
  expect tab.count(css("[data-line=otgon_bus] .subject-science")) == 4
  expect tab.count(css("[data-line=otgon_bus] .subject-languages")) == 6
  expect tab.texts(css(".doing"))[..3]
    == ["Driving to Ider", "Stuck at Tsagaankhairkhan", "Leaves 2 Dec, 10:00"]
}

test "the town sees only the drive that's parked outside" {
  tab = paused_after(0)
  tab.click("As you know it")
  expect tab.texts(css(".fleet small")) == ["0/112 MB"]
  expect tab.texts(css(".doing"))[..3]
    == ["Due next at Ider", "Overdue, with no word", "Leaves 2 Dec, 10:00"]
}

test "a part takes a fourteenth of the gauge, however full the drive is" {
  tab = paused_after(0)
  for line in ["otgon_bus", "north_mail"] {
    gauge = tab.bounding_box(css("[data-line={line}] .gauge"))
    part = tab.bounding_box(css("[data-line={line}] .gauge i:first-child"))
    inner_width = gauge.width - 2.0 * (part.x - gauge.x)
    expect (part.width * 14.0 - inner_width).abs() < 1.0
  }
}

test "the town presumes that a snowed-in Dune mail is home, and it misses its next trip" {
  tab = paused_after(0)
  send_blizzard(tab, :south_dunes)
  skip_days(tab, 2)
  doing = css("[data-line=dune_mail] .doing")
  expect tab.texts(doing) == ["Stuck at Urgamal"]
  tab.click("As you know it")
  expect tab.texts(doing) == ["Should be at Aldarkhaan"]
  tab.click("As it really is")
  skip_days(tab, 1)
  expect latest_entry(tab, "Dune mail canceled: it isn't back from its last trip").when
    == "4 Dec, 06:00 · out of your sight"
}
