// The page's state. saving.stet carries the winter and the lens through a reload.
import ./calendar { day, spring }
import ./cargo { Request }
import ./catalog { Book }
import ./dispatcher { Plan }
import ./drive { Drive }
import ./game { Game, Move }
import ./journal { Entry }
import ./knowledge
import ./mischief { Mischief }
import ./network { Carrier }
import ./outlook { Outlook }
import ./province { Line, Place, Road }
import ./rivals { Score }
import ./save_file
import ./saving { save }
import ./setup { Setup, first_setup }
import ./sight { Condition, Lens }
import ./whereabouts { Whereabouts }

pub table Speed | label: Str | hours_a_second: F64 {
  slow          | "1×"       | 4.0
  brisk         | "4×"       | 16.0
  fast          | "16×"      | 64.0
}

pub table Side | label: Str {
  journal      | "Journal"
  priorities   | "Priorities"
  details      | "Details"
}

pub type Overlay = guide | new_winter
pub type Selection = carrier(Carrier) | road(Road)

pub var is_playing = saving.found is not :winter(_, _)
pub var speed = Speed.slow
pub var lens = if saving.found is :winter(_, saved_lens) { saved_lens } else { Lens.truth }
pub var side = Side.journal
pub var overlay: Overlay? = none
pub var selection: Selection? = none

// This is private, so that a view can't look past the lens by mistake.
var game = if saving.found is :winter(resumed, _) { resumed } else { Game(first_setup) }

// The winter moves an hour at a time. This is how much of the next hour the animation has shown.
var part_hour = 0.0

pub live setup = @game.history.setup
pub live policy = @game.state.policy
pub live now = @game.state.world.now()
pub live exact_hour = F64(@now) + @part_hour
pub live is_over = @now >= spring
pub live known = knowledge.in_town(@game.state.world.network)
pub live truth = knowledge.in_truth(@game.state.world.network)
pub live shown = if @lens == :town { @known } else { @truth }
pub live forecast = @game.state.world.weather.forecast(@now)
pub live outlook = Outlook(@game.state.world, @policy)

task play {
  run while @is_playing and not @is_over and @overlay is none

  var last_frame = await Window.next_frame()
  loop {
    frame = await Window.next_frame()

    // A hidden tab gets no frames, and shouldn't leap ahead when it's shown again.
    seconds = min(frame - last_frame, 250.0) / 1000.0
    last_frame = frame
    hours = @part_hour + seconds * @speed.hours_a_second
    @part_hour = hours - hours.floor()
    if hours >= 1.0 { advance(hours.floor().to_int_clamped(1, day)) }
  }
}

// A running clock is only saved as it passes midnight, which is also when the winter ends.
pub fn advance(hours: Int) {
  date = @now / day
  @game.make(:wait(min(hours, spring - @now)))
  if @now / day != date { save() }
}

pub fn toggle_playing() {
  @is_playing = not @is_playing
  save()
}

pub fn set_lens(chosen: Lens) {
  @lens = chosen
  save()
}

pub fn set_speed(chosen: Speed) { @speed = chosen }
pub fn show_overlay(chosen: Overlay?) { @overlay = chosen }
pub fn show_side(chosen: Side) { @side = chosen }

pub fn select(chosen: Selection) {
  @selection = chosen
  @side = :details
}

pub fn whereabouts(line: Line) -> Whereabouts? { @lens.whereabouts(@game.state.world, line) }
pub fn drive(carrier: Carrier) -> Drive? { @lens.drive(@game.state.world, carrier) }

pub fn contents(carrier: Carrier) -> List<(Request, Text)> {
  @lens.contents(@game.state.world, carrier)
}

pub fn condition(road: Road) -> Condition { @lens.condition(@game.state.world, road) }
pub fn entries() -> List<Entry> { @lens.entries(@game.state.world) }
pub fn next_load(line: Line) -> Plan? { sight.next_load(@game.state.world, line, @policy) }

// These are the true totals, whatever the lens.
pub fn score() -> Score { rivals.score("Your winter", @game.state.world) }
pub fn trips_canceled() -> Int { @game.state.world.journal.trips_canceled() }
pub fn rival_scores() -> List<Score> { @game.state.others.scores() }

// These are the truth too. A book has been asked for even while its request is waiting for room.
pub fn has_asked(school: Place, book: Book) -> Bool { @game.state.world.has_asked(school, book) }

pub fn is_waiting_for_room(school: Place, book: Book) -> Bool {
  @game.state.world.is_waiting_for_room(school, book)
}

pub fn text_to_save() -> Text { save_file.write(@game, @lens) }

pub fn toggle_rush(request: Request) { make(:toggle_rush(request.id)) }
pub fn meddle(mischief: Mischief) { make(:meddle(mischief)) }

pub fn make(move: Move) {
  @game.make(move)
  save()
}

pub fn begin_winter(chosen: Setup) {
  @game = @game.next_winter(chosen)
  @part_hour = 0.0
  @is_playing = true
  save()
}
