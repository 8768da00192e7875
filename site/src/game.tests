import random
import ./calendar { date_and_time, day }
import ./catalog { Book }
import ./demand
import ./helpers { carriers }
import ./province { Place, Road }
import ./setup { first_setup }
import ./winter

fn first_game(days: Int) -> Game {
  var game = Game(first_setup)
  expect game.make(:wait(days * day))
  game
}

test "a move that the page wouldn't offer is refused, and changes nothing" {
  var game = first_game(8)
  (known, asked) =
    (knowledge.in_town(game.state.world.network), copy game.state.world.network.requests)
  unheard = asked.first_where(request => not known.requests.has(request)) else panic("None is.")
  confirmed = known.readable_at(:ider)[0]
  expect game.make(:meddle(:blizzard(:west_road)))
  before = copy game
  refused: List<Move> = [
    :wait(0),
    :wait(-1),
    :wait(spring - game.state.world.now() + 1),
    :wait(Int.max_value()),
    :reorder([]),
    :reorder([:exams, :health, :science, :languages, :exams]),
    :reorder([:exams, :health, :science, :languages, :stories, :exams]),
    :set_least_hours_saved(0),
    :set_least_hours_saved(25),
    :set_least_hours_saved(156),
    :set_patience_days(2),
    :set_patience_days(31),
    :toggle_rush(-1),
    :toggle_rush(unheard.id),
    :toggle_rush(confirmed.id),
    :meddle(:blizzard(:west_road)),
    :meddle(:wish(town, :atlas)),
    :meddle(:wish(:aldarkhaan, :jangar)),
    :meddle(:wipe(:library(town))),
    :meddle(:wipe(:vehicle(:west_bus))),
    :meddle(:resize(:library(town), 112)),
    :meddle(:resize(:vehicle(:west_bus), 0)),
    :meddle(:resize(:vehicle(:west_bus), 100)),
    :meddle(:resize(:vehicle(:west_bus), 112)),
    :meddle(:resize(:vehicle(:north_mail), 64)),
    :meddle(:resize(:library(:aldarkhaan), 32)),
  ]

  for move in refused { expect not game.make(move) and game == before }
}

test "in spring she can still set priorities, but can't wait or meddle" {
  var game = Game(first_setup)
  expect game.make(:wait(spring - opening))
  expect game.make(:set_patience_days(30)) and game.make(:set_least_hours_saved(12))
  expect not game.make(:wait(1)) and not game.make(:meddle(:wish(:ider, :atlas)))
  expect Road.all.all(road => not game.state.allows(:meddle(:blizzard(road))))
  expect not game.make(:meddle(:resize(:library(:ider), 192)))
}

test "a drive of another size has the same files, and changing back leaves no trace" {
  var game = first_game(8)
  (carrier, before) = (each(carriers[1..]), copy game.state.world)
  expect game.make(:meddle(:resize(carrier, 192)))
  for other in carriers {
    (drive, was) = (game.state.world.network.drive(other), before.network.drive(other))
    expect drive.files == was.files
    expect drive.capacity == if other == carrier { 192 } else { was.capacity }
  }

  expect game.make(:meddle(:resize(carrier, before.network.drive(carrier).capacity)))
  expect game.state.world == before
}

test "with more room at Yaruu and Aldarkhaan, parts only ride back once" {
  var game = Game(first_setup)
  for school in [Place.yaruu, :aldarkhaan] {
    expect game.make(:meddle(:resize(:library(school), 112)))
  }

  expect game.make(:wait(spring - opening))
  returns = game.state.world.journal.entries.filter_map(entry => {
    :came_home(line, _, parts) = entry.event else return none
    if entry.hour > opening and parts.size > 0 {
      "{line.label}, {parts.size}, {date_and_time(entry.hour)}"
    } else {
      none
    }
  })

  expect returns == ["West bus, 2, 5 Jan, 04:00"]
}

test "a new winter has her priorities, without the rushed books" {
  var game = first_game(8)
  subjects = Subject.all.reversed()
  for move in [
    Move.reorder(subjects),
    :set_copies(:always),
    :set_least_hours_saved(144),
    :set_patience_days(3),
    :set_lessons_first(true),
    :toggle_rush(demand.request_id(:aldarkhaan, :jangar)),
  ] {
    expect game.make(move)
  }

  next = game.next_winter(first_setup)
  expect next.state.policy == Policy {
    subjects,
    copies: :always,
    least_hours_saved: 144,
    patience_days: 3,
    are_lessons_first: true,
  }

  expect next.state.world == Game(first_setup).state.world
}

// Only a school on Urgamal's way can have more requests than fit on its drive.
const crowded: List<Place> = [:yaruu, :aldarkhaan, :urgamal]

pub fn with_small_drives(seed: Int) -> Game {
  var game = Game(Setup { seed })
  for school in crowded {
    game.make(:meddle(:wipe(:library(school))))
    expect game.make(:meddle(:resize(:library(school), 32)))
  }

  game
}

fn any_wish(edit rng: random.Rng) -> (Place, Book) {
  (crowded[rng.below(crowded.size)], Book.all[rng.below(Book.all.size)])
}

test "a request counts from when its book was first asked for, whoever asks for it again" {
  set_time_limit(120s)
  var waited = 0
  for seed in 0..10 {
    var game = with_small_drives(seed), rng = random.new(seed)
    var first_asked = Map.of(demand.wishes(seed), wish => ((wish.school, wish.book), wish.asked))
    for _ in 0..60 {
      now = game.state.world.now()
      for _ in 0..rng.below(8) {
        (school, book) = any_wish(edit rng)
        game.make(:meddle(:wish(school, book)))
        asked = first_asked.get((school, book)) else now
        first_asked[(school, book)] = min(asked, now)
      }

      written = game.state.world.network.requests.size
      waited += first_asked.count((_, asked) => asked <= now) - written
      expect game.make(:wait(rng.between(1, 8)))
    }

    expect game.make(:wait(30 * day))
    requests = game.state.world.network.requests
    expect requests.size == first_asked.count((_, asked) => asked <= game.state.world.now())
    for request in requests {
      expect first_asked.get((request.school, request.book)) == request.asked
    }
  }

  expect waited > 100
}

// A game as the page played it while it still allowed a second asking.
type OldGame { history: History, state: State }

fn OldGame.make(edit self, move: Move) {
  if move is :meddle(:wish(school, book)) and @state.world.is_waiting_for_room(school, book) {
    winter.ask_again(edit @state.world, school, book)
  } else if not @state.make(move) {
    return
  }

  @history.moves.push(move)
}

pub fn with_second_askings(seed: Int) -> History {
  start = with_small_drives(seed)
  var game = OldGame { history: start.history, state: start.state }, rng = random.new(seed)
  for book in Book.all { game.make(:meddle(:wish(:urgamal, book))) }
  for _ in 0..80 {
    // Urgamal's requests leave a school on their way little room for its own.
    for school in [Place.yaruu, :aldarkhaan] {
      files = game.state.world.network.drive(:library(school)).files
      if files.count(file => file is :request(_)) < 20 { continue }
      for book in rng.sample(Book.all, 20) { game.make(:meddle(:wish(school, book))) }
    }

    for request in knowledge.in_town(game.state.world.network).awaited() {
      if rng.below(10) == 0 { game.make(:toggle_rush(request.id)) }
    }

    game.make(:meddle(:wipe(carriers[rng.below(carriers.size)])))
    game.make(:meddle(:resize(:vehicle(:north_mail), sizes_to_try[rng.below(4)])))
    game.make(:wait(rng.between(1, day)))
  }

  game.history
}
