// The page's state.
import ./calendar { day, opening, spring }
import ./cargo { Request }
import ./dispatcher { Plan }
import ./drive { Drive }
import ./geometry { Whereabouts }
import ./journal { Entry }
import ./knowledge
import ./network { Carrier }
import ./policy { Policy }
import ./province { Line, Road }
import ./rivals { Rivals, Score }
import ./sight { Condition, Lens }
import ./winter { Mischief, Setup, Winter, first_setup }

pub table Speed | label: Str | hours_a_second: F64 {
  slow          | "1×"       | 4.0
  brisk         | "4×"       | 16.0
  fast          | "16×"      | 64.0
}

pub table Side | label: Str {
  journal      | "Journal"
  priorities   | "Priorities"
  details      | "Details"
}

pub type Overlay = guide | new_winter
pub type Selection = carrier(Carrier) | road(Road)

pub var setup = first_setup
pub var policy = Policy {}
pub var others = Rivals(opened(first_setup))
pub var is_playing = true
pub var speed = Speed.slow
pub var lens = Lens.truth
pub var side = Side.journal
pub var overlay: Overlay? = none
pub var selection: Selection? = none

// This is private, so that a view can't look past the lens by mistake.
var world = opened(first_setup)

// The winter moves an hour at a time. This is how much of the next hour the animation has shown.
var part_hour = 0.0

pub live now = @world.now()
pub live exact_hour = F64(@now) + @part_hour
pub live is_over = @now >= spring
pub live known = knowledge.in_town(@world.network)
pub live truth = knowledge.in_truth(@world.network)
pub live shown = if @lens == :town { @known } else { @truth }
pub live forecast = @world.weather.forecast(@now)

fn opened(setup: Setup) -> Winter {
  var fresh = Winter(setup)
  fresh.run_until(opening, Policy {})
  fresh
}

task play {
  run while @is_playing and not @is_over and @overlay is none

  var last_frame = await Window.next_frame()
  loop {
    frame = await Window.next_frame()

    // A hidden tab gets no frames, and shouldn't leap ahead when it's shown again.
    seconds = min(frame - last_frame, 250.0) / 1000.0
    last_frame = frame
    hours = @part_hour + seconds * @speed.hours_a_second
    @part_hour = hours - hours.floor()
    if hours >= 1.0 { advance(hours.floor().to_int_clamped(1, day)) }
  }
}

pub fn advance(hours: Int) {
  hour = min(@now + hours, spring)
  @world.run_until(hour, @policy)
  @others.run_until(hour)
}

pub fn toggle_playing() { @is_playing = not @is_playing }
pub fn set_speed(chosen: Speed) { @speed = chosen }
pub fn set_lens(chosen: Lens) { @lens = chosen }
pub fn set_policy(chosen: Policy) { @policy = chosen }
pub fn show_overlay(chosen: Overlay?) { @overlay = chosen }
pub fn show_side(chosen: Side) { @side = chosen }

pub fn select(chosen: Selection) {
  @selection = chosen
  @side = :details
}

pub fn whereabouts(line: Line) -> Whereabouts? { @lens.whereabouts(@world, line) }
pub fn drive(carrier: Carrier) -> Drive? { @lens.drive(@world, carrier) }
pub fn contents(carrier: Carrier) -> List<(Request, Text)> { @lens.contents(@world, carrier) }
pub fn condition(road: Road) -> Condition { @lens.condition(@world, road) }
pub fn entries() -> List<Entry> { @lens.entries(@world) }
pub fn next_load(line: Line) -> Plan? { sight.next_load(@world, line, @policy) }

// These are the true totals, whatever the lens.
pub fn score() -> Score { rivals.score("Your winter", @world) }
pub fn trips_canceled() -> Int { @world.journal.trips_canceled() }

pub fn toggle_rush(request: Request) {
  if @policy.is_rushed(request) {
    @policy.rushed.retain(id => id != request.id)
  } else {
    @policy.rushed.push(request.id)
  }
}

pub fn meddle(mischief: Mischief) {
  @world.meddle(mischief)
  @others.meddle(mischief)
}

pub fn begin_winter(chosen: Setup) {
  @setup = chosen
  @world = opened(chosen)
  @others = Rivals(@world)
  @policy.rushed = []
  @part_hour = 0.0
  @is_playing = true
}
