import ./helpers { knowing }
import ./weather { Warning }

// Both books have two parts.
const poems = Request { id: 1, school: :tosontsengel, book: :native_land, asked: 0 }
const essays = Request { id: 2, school: :tosontsengel, book: :essays, asked: 20 }
const remote = Request { ..poems, school: :urgamal }

const bus = Departure { line: :ider_bus, hour: 31, free_megabytes: 64, forecast: Forecast {} }
const mail = Departure { ..bus, line: :north_mail, hour: 32 }
const snowy_pass = Forecast { warnings: [Warning { roads: [:north_pass], begins: 0, ends: 48 }] }

fn after_sending(request: Request, departure: Departure) -> Dispatcher {
  var dispatcher = Dispatcher()
  for part in request.parts() { dispatcher.note_sent(part, departure.line, departure.hour) }
  dispatcher
}

fn Plan.ids(self) -> List<Int> { @picks.map(pick => pick.request.id) }
fn Plan.reasons(self) -> List<Reason> { @picks.map(pick => pick.reason) }

test "a small drive takes the top subject first, and splits the next book" {
  plan =
    Dispatcher().plan(Departure { ..bus, free_megabytes: 31 }, knowing([poems, essays]), Policy {})
  expect plan.ids() == [2, 2, 1] and plan.left_behind == 1
}

test "a book moves up if it's rushed, if its subject does, or if it has waited long enough" {
  known = knowing([poems, essays])
  expect Dispatcher().plan(bus, known, Policy { rushed: [1] }).ids() == [1, 1, 2, 2]
  expect Dispatcher().plan(bus, known, Policy { subjects: [:stories, :exams] }).ids()
    == [1, 1, 2, 2]

  // Stories are four places below exam papers, which is worth sixteen days.
  for (days, first) in [(15, 2), (17, 1)] {
    later = knowing([poems, Request { ..essays, asked: days * day }])
    expect Dispatcher().plan(bus, later, Policy {}).ids()[0] == first
  }
}

test "lessons that haven't begun go after rushed books, earliest first and then as usual" {
  known = knowing([
    Request { ..poems, lesson: 100 },
    essays,
    Request { ..poems, id: 3, asked: 1, lesson: 50 },
    Request { ..essays, id: 4, lesson: 100 },
  ])

  on = Policy { are_lessons_first: true }
  (policy, hour, order) = each(
    (Policy {}, 31, [2, 4, 1, 3]),
    (on, 49, [3, 4, 1, 2]),
    (on, 50, [4, 1, 2, 3]),
    (Policy { ..on, rushed: [2] }, 31, [2, 3, 4, 1]),
    (Policy { ..on, rushed: [3, 1, 2] }, 31, [2, 1, 3, 4]),
  )

  expect Dispatcher().plan(Departure { ..bus, hour }, known, policy).ids()
    == order.flat_map(id => [id, id])
}

test "for second copies, a lesson isn't a rush" {
  lesson = Request { ..essays, lesson: 200 }
  (dispatcher, known) = (after_sending(lesson, bus), knowing([poems, lesson]))
  small = Departure { ..mail, hour: mail.hour + day, forecast: snowy_pass, free_megabytes: 16 }
  expect dispatcher.plan(small, known, Policy { are_lessons_first: true }).ids() == [1, 1]
  expect dispatcher.plan(small, known, Policy { rushed: [2] }).ids() == [2, 2]
}

test "nothing goes the wrong way, or goes after its receipt has come" {
  known = knowing([poems, Request { ..essays, school: :otgon }], arrivals: [(:part(poems, 0), 0)])
  expect Dispatcher().plan(bus, known, Policy {}).picks.map(pick => pick.file())
    == [:part(poems, 1)]
}

test "a second copy goes round a pass only if it's expected to save enough" {
  dispatcher = after_sending(poems, bus)
  known = knowing([poems])
  clear = dispatcher.plan(mail, known, Policy {})
  expect clear.picks == [] and clear.not_worth_copying == 2

  // The mail arrives at hour 56, and there's an 85% chance that the bus is held until 182.
  backup = Reason.second_copy(:ider_bus, 107)
  snowy = Departure { ..mail, forecast: snowy_pass }
  expect dispatcher.plan(snowy, known, Policy { least_hours_saved: 107 }).reasons()
    == [backup, backup]
  expect dispatcher.plan(snowy, known, Policy { least_hours_saved: 108 }).picks == []
  expect dispatcher.plan(snowy, known, Policy { copies: :single }).picks == []
}

test "a second copy only pushes out a first one if it saves more than the next trip would cost" {
  dispatcher = after_sending(essays, bus)
  known = knowing([poems, essays])
  small = Departure { ..mail, forecast: snowy_pass, free_megabytes: 16 }
  expect dispatcher.plan(small, known, Policy {}).ids() == [2, 2]

  // A day later it would save 86 hours, and the mail runs every 96.
  later = Departure { ..small, hour: mail.hour + day }
  expect dispatcher.plan(later, known, Policy {}).ids() == [1, 1]
  expect dispatcher.plan(later, known, Policy { rushed: [2] }).ids() == [2, 2]
  expect dispatcher.plan(Departure { ..later, free_megabytes: 24 }, known, Policy {}).ids()
    == [1, 1, 2]
}

test "a second copy never goes by the same road" {
  dispatcher = after_sending(poems, bus)
  expect dispatcher.plan(mail, knowing([poems]), Policy { copies: :always }).picks.size == 2
  expect dispatcher.plan(bus, knowing([poems]), Policy { copies: :always }).picks == []
}

test "a part is sent again if its bus comes home without a receipt" {
  var dispatcher = after_sending(poems, bus)
  dispatcher.note_return(:ider_bus, Map(), 69, Policy {})
  expect dispatcher.plan(bus, knowing([poems]), Policy {}).reasons() == [:no_receipt, :no_receipt]
}

test "a part that was left for the Dune mail is only sent again when patience runs out" {
  var dispatcher = after_sending(remote, mail)
  dispatcher.note_return(:north_mail, Map(), 85, Policy {})
  later = Departure { ..mail, hour: mail.hour + 8 * day }
  expect dispatcher.plan(later, knowing([remote]), Policy { patience_days: 9 }).picks == []
  expect dispatcher.plan(later, knowing([remote]), Policy { patience_days: 8 }).picks.size == 2
}

test "a part that found no room at Yaruu is sent again at once" {
  var dispatcher = after_sending(remote, mail)
  dispatcher.note_return(:north_mail, last_part_from(:yaruu), 85, Policy {})
  expect dispatcher.plan(mail, knowing([remote]), Policy {}).picks
    == [Pick { request: remote, index: 1, reason: :no_room(:yaruu) }]
}

fn last_part_from(school: Place) -> Map<Cargo, Place> {
  Map.of([Cargo.part(remote, 1)], part => (part, school))
}

// Why the last part goes, long after every copy has been given up.
fn Dispatcher.last_reason(self) -> Reason? {
  @plan(Departure { ..mail, hour: 50 * day }, knowing([remote]), Policy {}).reasons().last()
}

test "a full school isn't blamed once the part has been sent again" {
  var dispatcher = after_sending(remote, mail)
  dispatcher.note_return(:north_mail, last_part_from(:yaruu), 85, Policy {})
  expect dispatcher.last_reason() == :no_room(:yaruu)
  dispatcher.note_sent(:part(remote, 1), :west_bus, 130)
  expect dispatcher.last_reason() == :no_receipt
}

test "nor is it blamed if another copy was on its way, by the patience of that hour" {
  // The other copy left five days before this one came back, and may have gone by the same bus.
  (patience_days, reason) = each((5, Reason.no_room(:aldarkhaan)), (6, Reason.no_receipt))
  var dispatcher =
    after_sending(remote, Departure { ..mail, line: each(Line.north_mail, :west_bus) })
  dispatcher.note_sent(:part(remote, 1), :west_bus, mail.hour + 4 * day)
  home = mail.hour + 5 * day
  dispatcher.note_return(:west_bus, last_part_from(:aldarkhaan), home, Policy { patience_days })
  expect dispatcher.last_reason() == reason
}

test "the copy that came back last decides, even if an earlier one had blamed its school" {
  var dispatcher = after_sending(remote, mail)
  dispatcher.note_sent(:part(remote, 1), :west_bus, 58)
  dispatcher.note_return(:west_bus, last_part_from(:aldarkhaan), 200, Policy { patience_days: 3 })
  expect dispatcher.last_reason() == :no_room(:aldarkhaan)
  dispatcher.note_return(:north_mail, last_part_from(:yaruu), 201, Policy {})
  expect dispatcher.last_reason() == :no_room(:yaruu)
}

test "the hour at which a part first left is kept, though it rides back and goes again" {
  var dispatcher = after_sending(remote, mail)
  dispatcher.note_return(:north_mail, last_part_from(:yaruu), 85, Policy {})
  dispatcher.note_sent(:part(remote, 1), :west_bus, 130)
  expect dispatcher.first_left.get(:part(remote, 1)) == mail.hour
}
