import crc
import random
import ./calendar { day, opening, spring }
import ./catalog { Book, Subject }
import ./game { Move }
import ./helpers { carriers }
import ./mischief { sizes_to_try }
import ./policy { Copies, Policy }
import ./province { Place, Road, schools }
import ./rivals
import ./setup { DriveSize, Setup, first_setup }
import ./weather { Severity }
import ./winter { Winter }
import ./wording

fn pick<T: Copy>(edit rng: random.Rng, choices: [T]) -> T { choices[rng.below(choices.size)] }

// Some of these will be refused.
fn any_move(edit rng: random.Rng, played: Game) -> Move {
  match rng.below(14) {
    0 => :reorder(rng.sample(Subject.all, Subject.all.size))
    1 => :set_copies(pick(edit rng, Copies.all))
    2 => :set_least_hours_saved(6 * rng.below(26))
    3 => :set_patience_days(rng.below(33))
    4 => :toggle_rush(pick(edit rng, played.state.world.network.requests).id)
    5 => :toggle_rush(played.state.policy.rushed.last() else 0)
    6 => :meddle(:blizzard(pick(edit rng, Road.all)))
    7 => :meddle(:wish(pick(edit rng, schools), pick(edit rng, Book.all)))
    8 => :meddle(:wipe(pick(edit rng, carriers)))
    9 => :set_lessons_first(rng.below(2) == 0)
    10 => :meddle(:resize(pick(edit rng, carriers), pick(edit rng, sizes_to_try)))
    else => :wait(min(rng.between(1, 2 * day), spring - played.state.world.now()))
  }
}

test "whatever she does, and whenever she stops, the game that's read back is the same one" {
  set_time_limit(120s)
  seed = each(0..3)
  var rng = random.new(seed)
  var played = Game(Setup { seed, severity: Severity.all[seed], drives: DriveSize.all[seed] })
  for count in [0, 1, 30, 100, 400] {
    for _ in 0..count { played.make(any_move(edit rng, played)) }
    lens = pick(edit rng, Lens.all)
    expect read(write(played, lens)) == :winter(played, lens)
  }

  expect played.state.world.now() == spring
}

// This was saved by the first version that saved anything.
const saved = `{"history":{"setup":{"seed":301,"severity":"hard","drives":"medium"},"moves":[`
  + `{"wait":192},{"set_copies":"single"},{"toggle_rush":175},{"set_least_hours_saved":36},`
  + `{"reorder":["stories","exams","health","science","languages"]},{"set_patience_days":9},`
  + `{"meddle":{"blizzard":"north_dunes"}},{"meddle":{"wipe":{"library":"aldarkhaan"}}},`
  + `{"meddle":{"wish":["otgon","atlas"]}},{"wait":1959}]},"lens":"town"}`

// A saved winter is played again under today's rules, so changing them would rewrite her past.
test "a winter that was saved earlier still ends as it did" {
  :winter(played, lens) = read(saved) else panic("It wasn't read.")
  score = rivals.score("", played.state.world)
  expect lens == :town and played.state.world.now() == spring
  expect (score.readable, score.overall, played.state.world.journal.entries.size)
    == (222, some(157), 688)
}

// A checksum of each part that left town, with its line and its hour, and of each file's arrival.
fn checksum(world: Winter) -> u32 {
  var text = ""
  for entry in world.journal.entries {
    :loaded(line, plan) = entry.event else continue
    for pick in plan.picks {
      text.add("{entry.hour} {line.name} {pick.request.id} {pick.index};")
    }
  }

  for place in Place.all {
    for file, hour in world.network.shelf(place).arrivals {
      text.add("{hour} {file.errand().id} {wording.file_name(file)};")
    }
  }

  crc.crc32(0, text)
}

// The figures are from the last version in which no drive could change its size.
test "a saved winter with lessons first still ends as it did, and so do its rivals" {
  text = saved.replace(`{"wait":1959}`, `{"set_lessons_first":true},{"wait":1959}`)
  :winter(played, _) = read(text) else panic("It wasn't read.")
  expect checksum(played.state.world) == 3812685274
  expect played.state.others.scores().map(it => (it.in_time, it.second_copies, it.overall else 0))
    == [(48, 64, 153), (47, 69, 162), (48, 0, 156), (41, 235, 187), (56, 70, 154)]
}

// The checksums are from the last version that had no lessons.
test "every load and delivery is as it was when earlier winters were saved" {
  set_time_limit(120s)
  var sums = List<u32>()
  for seed in 0..9 {
    setup = Setup { seed, severity: Severity.all[seed % 3], drives: DriveSize.all[seed / 3] }
    var world = Winter(setup)
    world.run_until(opening, Policy {})
    for book in Book.all[..4] { world.meddle(:wish(schools[seed % schools.size], book)) }
    rushed = world.network.requests[..12].map(request => request.id)
    world.run_until(spring, Policy { rushed, copies: Copies.all[(seed + seed / 3) % 3] })
    sums.push(checksum(world))
  }

  expect sums == [
    3598761979, 2292336173, 1095089254, 903977436, 3361844432, 1636643075, 2408340801, 2969810693,
    2784388062,
  ]
}

test "a saved winter is refused whole if any of it is damaged or couldn't have happened" {
  (good, bad) = each(
    (saved, ""),
    (saved, "\{}"),
    (saved, "null"),
    (`"town"}`, `"town"`),
    (`"town"`, `"hindsight"`),
    (`301`, `-1`),
    (`301`, `1000000`),
    (`"medium"`, `"huge"`),
    (`192`, `-192`),
    (`192`, `9223372036854775807`),
    (`1959`, `1960`),
    (`1959}`, `1959},{"meddle":{"blizzard":"lake_road"}}`),
    (`175`, `240`),
    (`"stories",`, ""),
    (`:9}`, `:0}`),
    (`"aldarkhaan"`, `"uliastai"`),
    (`"otgon"`, `"uliastai"`),
    (`{"wait":192}`, `{"wait":192},{"meddle":{"resize":[{"library":"aldarkhaan"},32]}}`),
    (`{"wait":192}`, `{"wait":192},{"meddle":{"resize":[{"library":"aldarkhaan"},500]}}`),
  )

  expect saved.contains(good) and read(saved.replace(good, bad)) == :unreadable
}

test "a change of size is read back" {
  resize = `{"meddle":{"resize":[{"library":"aldarkhaan"},112]}}`
  :winter(played, _) = read(saved.replace(`{"wait":1959}`, resize)) else panic("It wasn't read.")
  expect played.state.world.network.drive(:library(:aldarkhaan)).capacity == 112
}

expect read(none) == :nothing
