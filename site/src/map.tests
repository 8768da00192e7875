import test_tabs { css }
import ./page_helpers { paused_after }

with test_tabs

test "a spine fills as parts arrive, but the town's stays empty until it hears" {
  tab = paused_after(0)
  pages = css("[data-school=otgon] [data-tip='First Steps in English'] .pages")

  // Four of the six parts have come, and a spine is 18 high.
  expect tab.attribute(pages, "height") == "12"
  tab.click("As you know it")
  expect tab.attribute(pages, "height") == "0"
}

test "a school whose bus is stuck has its old news pointed out" {
  // The last bus to come home left Tsagaankhairkhan on 25 November, late in the day.
  tab = paused_after(0)
  expect tab.texts(css("[data-school=tsagaankhairkhan] .stale")) == ["news 5 days old"]
  expect tab.texts(css("[data-school=ider] .news:not(.stale)")) == ["news 1 day old"]
}
