import ./calendar { day }
import ./drive { Drive }
import ./helpers { world_after }
import ./setup { Setup, first_setup }

test "a rival with the same policy has the same winter, mischief and all" {
  var world = Winter(first_setup)
  world.run_until(opening, Policy {})
  var rivals = Rivals(world)
  for mischief in [
    Mischief.blizzard(:west_road), :wish(:otgon, :atlas), :wipe(:vehicle(:ider_bus)),
    :resize(:vehicle(:south_mail), 32),
  ] {
    world.meddle(mischief)
    rivals.meddle(mischief)
  }

  world.run_until(3 * opening, Policy {})
  rivals.run_until(3 * opening)
  expect rivals.scores()[0] == score("Settings left alone", world)
}

const yaruu = Carrier.library(:yaruu)

// On 10 December, Yaruu's drive has 41 MB on it if every part gets a second copy, and else
// under 32.
fn on_10_december() -> Rivals {
  var rivals = Rivals(world_after(0))
  rivals.run_until(opening + 9 * day)
  expect rivals.at_yaruu().map(drive => drive.used()) == [1, 25, 1, 41, 25]
  rivals
}

fn Rivals.at_yaruu(self) -> List<Drive> { @winters.map(world => world.network.drive(yaruu)) }

test "a rival whose files don't fit keeps them all, and gets the drive in the first hour that they do" {
  var rivals = on_10_december()
  var unchanged = copy rivals
  rivals.meddle(:resize(yaruu, 32))
  expect rivals.at_yaruu().map(drive => drive.capacity) == [32, 32, 32, 64, 32]
  expect rivals.at_yaruu().map(drive => drive.files) == unchanged.at_yaruu().map(it => it.files)

  always = Int(Rival.always)
  while unchanged.at_yaruu()[always].used() > 32 {
    expect rivals.winters[always] == unchanged.winters[always]
    hour = unchanged.winters[always].now() + 1
    rivals.run_until(hour)
    unchanged.run_until(hour)
  }

  expect rivals.at_yaruu().all(drive => drive.capacity == 32)
}

test "a later choice replaces one that a rival was still waiting for" {
  var rivals = on_10_december()
  var unchanged = copy rivals
  for megabytes in [32, 64] { rivals.meddle(:resize(yaruu, megabytes)) }
  rivals.run_until(opening + 20 * day)
  unchanged.run_until(opening + 20 * day)
  expect rivals.winters == unchanged.winters
}

test "over many winters, the console's choices do what they're for" {
  set_time_limit(120s)
  var seasons = List<List<Score>>()
  for seed in 0..6 {
    var rivals = Rivals(Winter(Setup { seed }))
    rivals.run_until(calendar.spring)
    seasons.push(rivals.scores())
  }

  [usual, oldest_first, single, always, lessons_first] = Rival.all.map(
    rival => seasons.map(scores => scores[Int(rival)])
  ) else panic("There are five rivals.")
  expect usual.sum(it => it.exams else 0) < oldest_first.sum(it => it.exams else 0)
  expect usual.sum(it => it.beyond_passes else 0) < single.sum(it => it.beyond_passes else 0)
  expect usual.sum(it => it.overall else 0) < always.sum(it => it.overall else 0)
  expect usual.sum(it => it.in_time) < lessons_first.sum(it => it.in_time)
}
