import random
import test_tabs { BrowserTab, css, open_blank_tab, open_tab, wait }
import ./calendar
import ./page_helpers {
  ask_for, clock, give, look_at, paused_after, resumed, send_blizzard, skip_days, totals,
}
import ./province { town }
import ./sight { Lens }

with test_tabs

const unreadable = "Your saved winter couldn't be read, so this is the first winter again."

const unsaved =
  "This browser won't save your winter. You can play on, but a reload will lose your progress."

const outdated = "Another tab has saved its winter, so this one isn't being saved."

fn is_paused_at(tab: BrowserTab, time: Str) -> Bool {
  wait(1s)
  clock(tab) == time and tab.is_visible("Play")
}

// The map, the vehicles, the side panel and the three tables.
fn panels_and_tables(tab: BrowserTab) -> List<Text> {
  var texts = tab.texts(css(".map svg")) + tab.texts(css(".fleet")) + totals(tab)
  look_at(tab, :library(town))
  for name in ["Details", "Priorities", "Journal"] {
    tab.click(name)
    texts.append(tab.texts(css(".side")) + tab.texts(css("[aria-pressed=true]")))
    texts.append(tab.texts(css(".queue li:has([aria-pressed=true])")))
  }

  for name in ["What if?", "Every request", "School by school"] {
    tab.click(name)
    texts.append(tab.texts(css("tbody tr")))
  }

  texts
}

fn meddled_until_14_december(browser: Str) -> BrowserTab {
  tab = paused_after(8, browser: browser)
  tab.click("Priorities")
  tab.click("Never")
  look_at(tab, :library(:aldarkhaan))
  tab.click("Rush The Epic of Jangar to Aldarkhaan")
  send_blizzard(tab, :north_dunes)
  look_at(tab, :library(:aldarkhaan))
  tab.click("Erase all that can be erased")
  skip_days(tab, 5)
  tab.click("As you know it")
  tab
}

test "a reload keeps all that she did, and the winter ends as it would have without one" {
  set_time_limit(240s)
  (tab, other) = (meddled_until_14_december("hers"), meddled_until_14_december("never reloaded"))
  tab.reload()
  expect is_paused_at(tab, "14 Dec 09:00")
  expect tab.attribute("As you know it", "aria-pressed") == "true"
  expect tab.has_text(css(".journal"), "Second copy, backing up")
  expect panels_and_tables(tab) == panels_and_tables(other)

  for one in [tab, other] { skip_days(one, 77) }
  expect totals(tab).size == 5 and panels_and_tables(tab) == panels_and_tables(other)
}

type Deed =
  | subjects
  | copies
  | worthwhile
  | patience
  | lessons
  | rush
  | wish
  | wipe
  | resize
  | snow
  | lens

test "each thing that she does is saved at once, even while the clock runs" {
  set_time_limit(120s)
  tab = open_tab("/")
  wait(1100ms)
  match each(Deed.all) {
    :subjects => {
      tab.click("Priorities")
      tab.drag(css(".subject.subject-stories"), css(".subject.subject-exams"))
    }
    :copies => for target in ["Priorities", "Always"] { tab.click(target) }
    :worthwhile => {
      tab.click("Priorities")
      tab.type(css("#worthwhile"), "144")
    }
    :patience => {
      tab.click("Priorities")
      tab.type(css("#patience"), "3")
    }
    :lessons => for target in ["Priorities", "Lessons first"] { tab.click(target) }
    :rush => {
      look_at(tab, :library(town))
      tab.click(css(".queue li:last-child button"))
    }
    :wish => {
      look_at(tab, :library(:urgamal))
      ask_for(tab, :maths_papers)
    }
    :wipe => {
      look_at(tab, :vehicle(:ider_bus))
      tab.click("Erase all that can be erased")
    }
    :resize => give(tab, :vehicle(:ider_bus), 192)
    :snow => send_blizzard(tab, :west_road)
    :lens => tab.press("v")
  }

  // The second tab has only what was saved before the first was paused.
  later = open_tab("/")
  tab.click("Pause")
  expect panels_and_tables(later) == panels_and_tables(tab) and is_paused_at(later, "1 Dec 13:00")
}

test "a winter that's reloaded every tenth day has the same totals, and opens at them" {
  set_time_limit(240s)
  tab = paused_after(0)
  for _ in 0..9 {
    skip_days(tab, 10)
    tab.reload()
  }

  expect clock(tab) == "1 Mar 00:00"
    and totals(tab) == ["222 of 233", "218", "6.3 days", "27", "47 of 71"]
  tab.click("What if?")
  expect tab.texts(css("tbody tr > :nth-child(4)"))
    == [47, 47, 50, 47, 42, 56].map(count => "{count} of 71")
  tab.click("Play another winter")
  tab.click("Begin")
  tab.reload()
  expect is_paused_at(tab, "1 Dec 09:00") and totals(tab) == []
}

test "a running clock comes back paused and less than a day behind, and a paused one exactly" {
  tab = open_tab("/")
  tab.reload()
  expect is_paused_at(tab, "1 Dec 09:00")
  tab.click("Play")
  wait(9600ms)
  expect clock(tab) == "2 Dec 23:00"
  tab.reload()
  expect is_paused_at(tab, "2 Dec 00:00")
  tab.click("Play")
  wait(1100ms)
  tab.click("Pause")
  tab.close()
  expect is_paused_at(open_tab("/"), "2 Dec 04:00")
}

test "a new winter replaces the saved one, and has her priorities" {
  set_time_limit(120s)
  tab = paused_after(8)
  tab.click("Priorities")
  tab.type(css("#patience"), "20")
  tab.click("New winter")
  tab.type("Drives on the vehicles", "large")
  tab.click("Begin")
  tab.click("Pause")
  before = panels_and_tables(tab)
  tab.reload()
  expect is_paused_at(tab, "1 Dec 09:00") and panels_and_tables(tab) == before
  expect tab.texts(css(".fleet small")).count(text => text.ends_with("/192 MB")) == 6
  tab.click("Priorities")
  expect tab.value(css("#patience")) == "20"
}

test "two tabs each play their own winter, and the one that she chooses is saved whole" {
  set_time_limit(120s)
  first = paused_after(2)
  second = open_tab("/")
  second.click("Priorities")
  second.click("Never")
  skip_days(first, 3)
  skip_days(second, 1)
  expect is_paused_at(first, "6 Dec 09:00") and is_paused_at(second, "4 Dec 09:00")
  expect panels_and_tables(open_tab("/")) == panels_and_tables(second)

  skip_days(first, 1)
  first.click("Keep this one")
  second.reload()
  expect panels_and_tables(second) == panels_and_tables(first)
  expect panels_and_tables(second) == panels_and_tables(paused_after(6, browser: "another"))
}

fn notices(tab: BrowserTab) -> Int { tab.count(css("[data-kind]", showing: outdated)) }

fn opens_at(time: Str, chosen: Lens) -> Bool {
  tab = open_tab("/")
  is_so = clock(tab) == time and tab.attribute(chosen.label, "aria-pressed") == "true"
  tab.close()
  is_so
}

test "an old tab doesn't save over a longer winter, until she says to keep it" {
  set_time_limit(240s)
  first = paused_after(0)
  second = open_tab("/")
  skip_days(second, 20)
  expect notices(first) == 0
  for target in ["As you know it", "Next day"] { first.click(target) }
  expect opens_at("21 Dec 09:00", :truth)
  wait(1h)
  expect clock(first) == "2 Dec 09:00" and notices(first) == 1
  expect first.attribute("As you know it", "aria-pressed") == "true"

  first.click("Keep this one")
  expect notices(first) == 0 and opens_at("2 Dec 09:00", :town)
  second.click("Next day")
  expect notices(second) == 1 and clock(second) == "22 Dec 09:00"
  second.reload()
  expect notices(second) == 0 and clock(second) == "2 Dec 09:00"
  first.click("Next day")
  expect notices(first) == 0 and opens_at("3 Dec 09:00", :town)
}

type Saving = next_day | lens | priority | new_winter | midnight

// Does something after which the page would save, and leaves the clock paused.
fn prompt_save(tab: BrowserTab, saving: Saving) {
  match saving {
    :next_day => tab.click("Next day")
    :lens => tab.click(css("[aria-label='Show the province'] [aria-pressed=false]"))
    :priority => for target in ["Priorities", "Lessons first"] { tab.click(target) }
    :new_winter => for target in ["New winter", "Begin", "Pause"] { tab.click(target) }
    :midnight => {
      for target in ["16×", "Play"] { tab.click(target) }
      wait(400ms)
      tab.click("Pause")
    }
  }
}

fn is_its_winter(saved: Text?, tab: BrowserTab) -> Bool {
  :winter(played, chosen) = save_file.read(saved) else return false
  hour = played.state.world.now()
  tab.click("Priorities")
  clock(tab) == "{calendar.date(hour)} {calendar.time(hour)}"
    and tab.attribute(chosen.label, "aria-pressed") == "true"
    and tab.is_checked("Lessons first") == played.state.policy.are_lessons_first
}

test "whatever three tabs do, each saves just when it has seen what's saved, or she says so" {
  set_time_limit(240s)
  var rng = random.new(each(0..2)), skipped = 0
  tabs = [paused_after(0), open_tab("/"), open_tab("/")]
  var seen = List.filled(3, tabs[0].stored(:local, storage_key))
  for _ in 0..30 {
    at = rng.below(3)
    tab = tabs[at]
    if rng.below(10) == 0 { tab.store(:local, storage_key, none) }
    before = tab.stored(:local, storage_key)
    if before is not none and rng.below(5) == 0 {
      tab.reload()
    } else if notices(tab) == 1 and rng.below(2) == 0 {
      tab.click("Keep this one")
    } else {
      prompt_save(tab, Saving.all[rng.below(Saving.all.size)])
      if before is not none and before != seen[at] {
        expect tab.stored(:local, storage_key) == before and notices(tab) == 1
        skipped += 1
        continue
      }
    }

    seen[at] = tab.stored(:local, storage_key)
    expect is_its_winter(seen[at], tab) and notices(tab) == 0
  }

  expect skipped > 5
}

test "a dismissed notice comes back at the next save that's skipped" {
  (first, second) = (paused_after(0), open_tab("/"))
  second.click("Next day")
  first.click("Next day")
  first.click("Dismiss")
  expect notices(first) == 0
  first.click("Next day")
  expect notices(first) == 1 and opens_at("2 Dec 09:00", :truth)
}

test "if the browser won't save the one that she chooses, it says so, and saves once there's room" {
  (first, second) = (paused_after(0), open_tab("/"))
  second.click("Next day")
  skip_days(first, 2)
  first.set_storage_full(true)
  first.click("Keep this one")
  expect first.is_visible(unsaved) and notices(first) == 0
  first.set_storage_full(false)
  first.click("Next day")
  expect notices(first) == 0 and opens_at("4 Dec 09:00", :truth)
}

test "a single tab never hears of another, whatever it found as it opened" {
  tab = resumed(each("nonsense", saved_on_9_december, " {saved_on_9_december}"))
  for _ in 0..2 {
    tab.click("Next day")
    expect notices(tab) == 0 and is_its_winter(tab.stored(:local, storage_key), tab)
    tab.reload()
  }
}

test "if what was saved is nonsense, or couldn't have been played, the first winter opens and says so" {
  tab = paused_after(3)
  saved = tab.stored(:local, storage_key) else panic("Nothing was saved.")
  tab.store(:local, storage_key, each("nonsense", saved.replace("24", "2400")))
  tab.reload()
  expect clock(tab) == "1 Dec 09:00" and tab.is_visible(unreadable)
  tab.click("Pause")
  tab.click("Next day")
  tab.reload()
  expect is_paused_at(tab, "2 Dec 09:00") and not tab.is_visible(unreadable)
}

test "a first visit plays, with no notice" {
  tab = open_tab("/")
  wait(1100ms)
  expect clock(tab) == "1 Dec 13:00" and tab.count(css("[data-kind]")) == 0
}

test "if the browser won't save the winter, the page says so once and plays on" {
  tab = open_blank_tab()
  is_full_at_first = each(true, false)
  tab.set_storage_full(is_full_at_first)
  tab.visit("/")
  tab.click("Pause")
  expect tab.is_visible(unsaved) == is_full_at_first
  tab.set_storage_full(true)
  skip_days(tab, 3)
  expect clock(tab) == "4 Dec 09:00" and tab.count(css("[data-kind]", showing: unsaved)) == 1
  tab.click(css("[data-kind] button"))
  skip_days(tab, 1)
  expect is_paused_at(tab, "5 Dec 09:00") and not tab.is_visible(unsaved)

  // Nothing is missing once there's room again.
  tab.set_storage_full(false)
  skip_days(tab, 1)
  tab.reload()
  expect is_paused_at(tab, "6 Dec 09:00")
}

// The page saved this before it had lessons.
const saved_on_9_december = `{"history":{"setup":{"seed":301,"severity":"hard","drives":"medium"},`
  + `"moves":[{"wait":24},{"wait":24},{"wait":24},{"wait":24},{"wait":24},{"wait":24},{"wait":24},`
  + `{"wait":24},{"set_copies":"single"}]},"lens":"truth"}`

test "a winter from before there were lessons opens with the switch off, and plays on" {
  set_time_limit(240s)
  tab = paused_after(0)
  tab.store(:local, storage_key, saved_on_9_december)
  tab.reload()
  expect is_paused_at(tab, "9 Dec 09:00") and tab.count(css("[data-kind]")) == 0
  tab.click("Priorities")
  expect not tab.is_checked("Lessons first") and tab.attribute("Never", "aria-pressed") == "true"
  skip_days(tab, 82)
  expect (totals(tab)[0], totals(tab)[4]) == ("222 of 233", "47 of 71")
}
