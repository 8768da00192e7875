import test_tabs { css, open_tab, wait }
import ./helpers { known_count, paused_after, true_count, world_after }
import ./province { schools }

with test_tabs

test "the clock runs at the chosen speed, and stands still while it's paused" {
  tab = open_tab("/")
  expect tab.texts(css(".clock p")) == ["1 Dec 09:00"]
  wait(1100ms)
  expect tab.texts(css(".clock p")) == ["1 Dec 13:00"]
  tab.click("4×")
  wait(1s)
  tab.click("Pause")
  wait(5s)
  expect tab.texts(css(".clock p")) == ["2 Dec 05:00"]
  tab.click("Next day")
  expect tab.texts(css(".clock p")) == ["3 Dec 05:00"]
}

test "the map has a spine for each awaited book, in truth or as far as the town knows" {
  (tab, world) = (paused_after(3), world_after(3))
  really = schools.map(school => true_count(world, school).awaited)
  believed = schools.map(school => known_count(world, school).awaited)
  expect really != believed
  expect schools.map(school => tab.count(css("[data-school={school.name}] .spine"))) == really
  tab.click("As you know it")
  expect schools.map(school => tab.count(css("[data-school={school.name}] .spine"))) == believed
}

test "the town's map hides a shut pass, and the loads of vehicles that are out of sight" {
  tab = paused_after(0)
  pass = css("[aria-label='Road Ider – Tosontsengel']")
  parcels = css("[aria-label='Ider bus on the map'] .parcel")
  expect tab.texts(pass) == ["×"]
  expect tab.count(parcels) == world_after(0).network.drive(:vehicle(:ider_bus)).files.size > 0
  tab.click("As you know it")
  expect tab.texts(pass) == ["!"] and tab.count(parcels) == 0
}
