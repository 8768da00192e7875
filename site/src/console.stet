// The page's state.
import widgets/toasts
import ./calendar { day, spring }
import ./cargo { Request }
import ./catalog { Book }
import ./dispatcher { Plan }
import ./drive { Drive }
import ./game { Game, Move }
import ./journal { Entry }
import ./kept
import ./knowledge
import ./network { Carrier }
import ./outlook { Outlook }
import ./province { Line, Place, Road }
import ./rivals { Score }
import ./sight { Condition, Lens }
import ./whereabouts { Whereabouts }
import ./winter { Mischief, Setup, first_setup }

pub table Speed | label: Str | hours_a_second: F64 {
  slow          | "1×"       | 4.0
  brisk         | "4×"       | 16.0
  fast          | "16×"      | 64.0
}

pub table Side | label: Str {
  journal      | "Journal"
  priorities   | "Priorities"
  details      | "Details"
}

pub type Overlay = guide | new_winter
pub type Selection = carrier(Carrier) | road(Road)

const storage_key = "winter"

// What was kept when this tab last read it or saved.
var last_seen = Storage.get(:local, storage_key)

// This is only read as the page opens, so each tab then plays its own winter.
var found = kept.read(@last_seen)
var has_failed_to_keep = false

pub var is_playing = @found is not :winter(_, _)
pub var speed = Speed.slow
pub var lens = if @found is :winter(_, kept_lens) { kept_lens } else { Lens.truth }
pub var side = Side.journal
pub var overlay: Overlay? = none
pub var selection: Selection? = none

// This is private, so that a view can't look past the lens by mistake.
var game = if @found is :winter(resumed, _) { resumed } else { Game(first_setup) }

// The winter moves an hour at a time. This is how much of the next hour the animation has shown.
var part_hour = 0.0

pub live setup = @game.history.setup
pub live policy = @game.state.policy
pub live now = @game.state.world.now()
pub live exact_hour = F64(@now) + @part_hour
pub live is_over = @now >= spring
pub live known = knowledge.in_town(@game.state.world.network)
pub live truth = knowledge.in_truth(@game.state.world.network)
pub live shown = if @lens == :town { @known } else { @truth }
pub live forecast = @game.state.world.weather.forecast(@now)
pub live outlook = Outlook(@game.state.world, @policy)

task begin_visit {
  if @found is :unreadable {
    warn("Your saved winter couldn't be read, so this is the first winter again.")
  }

  if @found is not :winter(_, _) { keep() }
}

fn keep() {
  text = kept.write(@game, @lens)
  match save_over(@last_seen, text) {
    :saved => @last_seen = text
    :outdated => {
      offer_to_keep()
      return
    }
    :refused => if not @has_failed_to_keep {
      @has_failed_to_keep = true
      warn(
        "This browser won't save your winter. You can play on, but a reload will lose your progress."
      )
    }
  }

  offer_to_keep.stop()
}

type Attempt = saved | outdated | refused

fn save_over(seen: Str?, text: Str) -> Attempt {
  // It only replaces nothing, or the winter that this tab has seen.
  claim before Storage.set(area, key, _) {
    last Storage.get(area, key) returned stored and (stored is none or stored == seen)
  }

  stored = Storage.get(:local, storage_key)
  if stored is not none and stored != seen { return :outdated }
  if Storage.set(:local, storage_key, text) { :saved } else { :refused }
}

// The notice lasts as long as this does. If she dismisses it, the next skipped save brings it back.
action offer_to_keep() {
  skip if running

  notice = "Another tab has saved its winter, so this one isn't being saved."
  if await toasts.show_with_button(notice, "Keep this one", kind: :warning, duration: 0s) {
    @last_seen = Storage.get(:local, storage_key)
    keep()
  }
}

fn warn(notice: Str) { toasts.show(notice, kind: :warning, duration: 0s) }

task play {
  run while @is_playing and not @is_over and @overlay is none

  var last_frame = await Window.next_frame()
  loop {
    frame = await Window.next_frame()

    // A hidden tab gets no frames, and shouldn't leap ahead when it's shown again.
    seconds = min(frame - last_frame, 250.0) / 1000.0
    last_frame = frame
    hours = @part_hour + seconds * @speed.hours_a_second
    @part_hour = hours - hours.floor()
    if hours >= 1.0 { advance(hours.floor().to_int_clamped(1, day)) }
  }
}

// A running clock is only saved as it passes midnight, which is also when the winter ends.
pub fn advance(hours: Int) {
  date = @now / day
  @game.make(:wait(min(hours, spring - @now)))
  if @now / day != date { keep() }
}

pub fn toggle_playing() {
  @is_playing = not @is_playing
  keep()
}

pub fn set_lens(chosen: Lens) {
  @lens = chosen
  keep()
}

pub fn set_speed(chosen: Speed) { @speed = chosen }
pub fn show_overlay(chosen: Overlay?) { @overlay = chosen }
pub fn show_side(chosen: Side) { @side = chosen }

pub fn select(chosen: Selection) {
  @selection = chosen
  @side = :details
}

pub fn whereabouts(line: Line) -> Whereabouts? { @lens.whereabouts(@game.state.world, line) }
pub fn drive(carrier: Carrier) -> Drive? { @lens.drive(@game.state.world, carrier) }

pub fn contents(carrier: Carrier) -> List<(Request, Text)> {
  @lens.contents(@game.state.world, carrier)
}

pub fn condition(road: Road) -> Condition { @lens.condition(@game.state.world, road) }
pub fn entries() -> List<Entry> { @lens.entries(@game.state.world) }
pub fn next_load(line: Line) -> Plan? { sight.next_load(@game.state.world, line, @policy) }

// These are the true totals, whatever the lens.
pub fn score() -> Score { rivals.score("Your winter", @game.state.world) }
pub fn trips_canceled() -> Int { @game.state.world.journal.trips_canceled() }
pub fn rival_scores() -> List<Score> { @game.state.others.scores() }

// This is the truth too, and includes a request that's waiting for room.
pub fn has_asked(school: Place, book: Book) -> Bool { @game.state.world.has_asked(school, book) }

pub fn toggle_rush(request: Request) { make(:toggle_rush(request.id)) }
pub fn meddle(mischief: Mischief) { make(:meddle(mischief)) }

pub fn make(move: Move) {
  @game.make(move)
  keep()
}

pub fn begin_winter(chosen: Setup) {
  @game = @game.next_winter(chosen)
  @part_hour = 0.0
  @is_playing = true
  keep()
}
