import test_tabs { BrowserTab, css }
import ./helpers { world_after }
import ./page_helpers { look_at, paused_after, skip_days, totals }
import ./policy { Policy }
import ./province { town }
import ./wording

with test_tabs

const days = 9

// The journal has to be that of a winter that was played with this policy, and not with the first.
fn expect_run_by(tab: BrowserTab, policy: Policy) {
  skip_days(tab, days)
  tab.click("Journal")
  expect tab.texts(css(".headline")) == headlines(policy)
  expect headlines(policy) != headlines(Policy {})
}

fn headlines(policy: Policy) -> List<Text> {
  world_after(days, policy: policy).journal.entries.reversed()[..40].map(wording.headline)
}

test "moving stories to the top changes what's carried" {
  tab = paused_after(0)
  tab.click("Priorities")
  tab.drag(css(".subject.subject-stories"), css(".subject.subject-exams"))
  expect tab.texts(css(".subject b"))[..2] == ["Stories", "Exam papers"]
  expect_run_by(tab, Policy { subjects: [:stories, :exams, :health, :science, :languages] })
}

test "second copies can be turned off" {
  tab = paused_after(0)
  tab.click("Priorities")
  tab.click("Never")
  expect tab.is_disabled(css("#worthwhile"))
  expect_run_by(tab, Policy { copies: :single })
}

test "the sliders set what's worthwhile, and how long to wait for a receipt" {
  tab = paused_after(0)
  tab.click("Priorities")
  tab.type(css("#worthwhile"), "144")
  tab.type(css("#patience"), "3")
  expect tab.texts(css(".priorities label b")) == ["6 days", "3 days"]
  expect_run_by(tab, Policy { least_hours_saved: 144, patience_days: 3 })
}

test "the slider for second copies gives whole days plainly, and the tables keep their decimal" {
  (tab, label) = (paused_after(0), css("label:has(#worthwhile) span"))
  tab.click("Priorities")
  expect tab.texts(label) == ["Worthwhile if it should save 1 day"]
  for (hours, words) in [("36", "1.5 days"), ("48", "2 days")] {
    tab.type(css("#worthwhile"), hours)
    expect tab.texts(label) == ["Worthwhile if it should save {words}"]
  }

  ider = tab.texts(css("tbody tr:first-child > *"))
  expect (ider[0], ider[4]) == ("Ider", "4.0 days / 4.0 days")
}

test "lessons can be put first, through a reload and into a new winter" {
  set_time_limit(240s)
  tab = paused_after(0)
  tab.click("Priorities")
  expect not tab.is_checked("Lessons first")
  tab.click("Lessons first")
  look_at(tab, :library(town))
  expect tab.texts(css(".queue li > :first-child"))[..5] == [
    "History Revision → Yaruu",
    "The Clear Tamir → Tosontsengel",
    "Olympiad Problems → Aldarkhaan",
    "My Native Land → Urgamal",
    "Writing an Essay → Tsagaankhairkhan",
  ]

  tab.reload()
  skip_days(tab, 90)
  expect totals(tab) == ["222 of 233", "218", "6.2 days", "27", "56 of 71"]
  tab.click("What if?")
  expect tab.texts(css("tbody tr:last-child > *"))
    == ["Lessons first"] + tab.texts(css("tbody tr:first-child > *"))[1..]

  tab.click("Play another winter")
  tab.click("Begin")
  tab.click("Priorities")
  expect tab.is_checked("Lessons first")
}
