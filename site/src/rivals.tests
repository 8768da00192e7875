import ./winter { first_setup }

test "a rival with the same policy has the same winter, mischief and all" {
  var world = Winter(first_setup)
  world.run_until(opening, Policy {})
  var rivals = Rivals(world)
  for mischief in [
    Mischief.blizzard(:west_road), :wish(:otgon, :atlas), :wipe(:vehicle(:ider_bus)),
    :resize(:vehicle(:south_mail), 32),
  ] {
    world.meddle(mischief)
    rivals.meddle(mischief)
  }

  world.run_until(3 * opening, Policy {})
  rivals.run_until(3 * opening)
  expect rivals.scores()[0] == score("Settings left alone", world)
}

test "over many winters, the console's choices do what they're for" {
  set_time_limit(120s)
  var seasons = List<List<Score>>()
  for seed in 0..6 {
    var rivals = Rivals(Winter(winter.Setup { seed }))
    rivals.run_until(calendar.spring)
    seasons.push(rivals.scores())
  }

  [usual, oldest_first, single, always, lessons_first] = Rival.all.map(
    rival => seasons.map(scores => scores[Int(rival)])
  ) else panic("There are five rivals.")
  expect usual.sum(it => it.exams else 0) < oldest_first.sum(it => it.exams else 0)
  expect usual.sum(it => it.beyond_passes else 0) < single.sum(it => it.beyond_passes else 0)
  expect usual.sum(it => it.overall else 0) < always.sum(it => it.overall else 0)
  expect usual.sum(it => it.in_time) < lessons_first.sum(it => it.in_time)
}
