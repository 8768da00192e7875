// What the side panel says about the school, vehicle or road that's selected.
import ./calendar { date, roughly }
import ./cargo { Request }
import ./console
import ./dispatcher { Plan }
import ./meddling { Meddling }
import ./network { Carrier }
import ./pieces {
  BookTitle, DriveGauge, LessonVerdict, Manifest, PartPips, RushButton, UnseenGauge,
}
import ./province { Line, Place, Road, town }
import ./wording

pub view Details() {
  <div class="details">
    match console.selection {
      none => <p class="empty">"Choose a school, a vehicle or a road on the map."</p>
      some(:road(road)) => <RoadDetails road={road}/>
      some(:carrier(:vehicle(line))) => <VehicleDetails line={line}/>
      some(:carrier(:library(place))) if place == town => <TownDetails/>
      some(:carrier(:library(school))) => <SchoolDetails school={school}/>
    }
    if console.selection is some(selection) { <Meddling selection={selection}/> }
  </div>
}

// Opens the town's queue, and scrolls to the first book whose lesson is at risk.
pub action show_first_at_risk() {
  restart if running

  console.select(:carrier(:library(town)))
  await next_draw()
  first = town_queue().first_where(request => console.outlook.verdicts.get(request) == :at_risk)
    else return
  Window.scroll_into_view(row_id(first))
}

fn town_queue() -> List<Request> {
  console.known.awaited().sorted_by(request => console.policy.turn(request, console.now))
}

fn row_id(request: Request) -> HtmlName { "queued-{request.id}" }

view TownDetails() {
  live queue = town_queue()

  <header>
    <h2>"{town.label} library"</h2>
    <p class="hint">
      "These requests have reached you, and aren't confirmed as delivered. They're served from the top."
    </p>
    <EstimateHint/>
  </header>
  <ul class="rows queue">
    for request in @queue {
      <li id={row_id(request)}>
        <span><BookTitle request={request}/><small>" → {request.school.label}"</small></span>
        <RushButton request={request}/>
        <Prospects request={request}/>
      </li>
    }
  </ul>
  if @queue.is_empty() {
    <p class="empty">"Every request that you know of has been answered."</p>
  }
}

view SchoolDetails(school: Place) {
  live heard = console.known.news_from(school)
  live readable = console.shown.readable_at(school)
  live awaited = console.shown.awaited_at(school)

  <header>
    <h2>"{school.label} school"</h2>
    <p class="hint">
      "Your latest news left there on {date(@heard)}, {roughly(console.now - @heard)} ago."
    </p>
  </header>
  <section>
    <h3>"{@readable.size.with_noun("book", "books")} readable"</h3>
    <div class="shelf">
      for request in @readable {
        <i
          class="subject-{request.book.subject.name}"
          role="img"
          aria-label={request.book.title}
          data-tip={request.book.title}
          style.height="{18 + 3 * request.book.parts}px"
        ></i>
      }
    </div>
  </section>
  <section>
    <h3>"{@awaited.size} awaited"</h3>
    if not @awaited.is_empty() { <EstimateHint/> }
    <ul class="rows awaited">
      for request in @awaited {
        <li>
          <BookTitle request={request}/>
          <PartPips request={request} seen={console.shown}/>
          <RushButton request={request}/>
          <Prospects request={request}/>
        </li>
      }
    </ul>
  </section>
  <DriveContents carrier={:library(school)}/>
}

view EstimateHint() {
  <p class="hint">
    "Each due time is an estimate, from the timetable, the radio and your old news."
  </p>
}

// It's empty until the request has reached town.
view Prospects(request: Request) {
  if console.outlook.progress.get(request) is some(book) {
    <div class="prospects">
      <p>
        "{wording.part_counts(book)}. "
        <span class="due" class.trouble={book.due is not :at(_, _)}>
          {wording.when_due(book.due)}
        </span>
      </p>
      if request.lesson is some(begins) {
        <p>"Lesson on {date(begins)}: " <LessonVerdict request={request}/></p>
      }
    </div>
  }
}

view VehicleDetails(line: Line) {
  live stops = line.roads().map(road => "{road.to.label}").join(" – ")
  live next_load = console.next_load(line)

  <header>
    <h2>{line.label}</h2>
    <p class="hint">"{line.home().label} – {@stops} and back, every {line.every_days} days."</p>
    <p>{wording.status(console.whereabouts(line))}</p>
  </header>
  if @next_load is some(plan) { <NextLoad plan={plan}/> }
  <DriveContents carrier={:vehicle(line)}/>
}

view NextLoad(plan: Plan) {
  <section class="next-load">
    <h3>"Next load, if no more news comes"</h3>
    if plan.picks.is_empty() { <p class="hint">"Nothing needs to go this way."</p> }
    <Manifest plan={plan}/>
  </section>
}

view DriveContents(carrier: Carrier) {
  <section class="drive">
    if console.drive(carrier) is some(drive) {
      <h3>"Drive: {drive.used()} of {drive.capacity} MB"</h3>
      <DriveGauge drive={drive}/>
      <ul class="rows">
        for (request, text) in console.contents(carrier) key (request.id, text) {
          <li><BookTitle request={request}/><small>{text}</small></li>
        }
      </ul>
    } else {
      <h3>"Drive"</h3>
      <UnseenGauge/>
      <p class="hint">"You can't see this drive from town."</p>
    }
  </section>
}

view RoadDetails(road: Road) {
  terrain = road.terrain

  <header>
    <h2>{road.label()}</h2>
    <p class="hint">
      "{terrain.label}, {road.hours} hours to drive. A storm shuts it {terrain.shut_percent}% of the time, and it takes {roughly(terrain.clearing_hours)} to clear."
    </p>
    <p class="condition">{console.condition(road).label}</p>
  </header>
}
