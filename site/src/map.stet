import ./calendar
import ./console { Selection }
import ./drive { Drive }
import ./geometry { along, control_point, vehicle_point }
import ./knowledge { stale_hours }
import ./province { Line, Place, Road, schools, town }
import ./scenery { Scenery, Schoolhouse, Snowcloud, TownLibrary, VehicleBody }

const most_spines = 8

pub view ProvinceMap() {
  <svg
    viewBox="0 0 1000 600"
    role="group"
    aria-label="Map of the province"
    class.presumed={console.lens == :town}
  >
    <g class="scenery"><Scenery/></g>
    for road in Road.all { <MapRoad road={road}/> }
    for road in Road.all {
      if console.forecast.is_snowing(road, console.now) {
        middle = along(road, 0.5)
        <g class="storm" transform="translate({middle.x} {middle.y})"><Snowcloud/></g>
      }
    }
    <Town/>
    for school in schools { <School school={school}/> }
    for line in Line.all { <Vehicle line={line}/> }
  </svg>
}

view Selectable(what: Selection, label: Str, children: view()) {
  <g
    class="selectable"
    role="button"
    tabindex="0"
    aria-label={label}
    aria-pressed={console.selection == what}
    on.click={console.select(what)}
    on.keydown.enter={console.select(what)}
    on.keydown.space.prevent={console.select(what)}
  >
    children()
  </g>
}

view MapRoad(road: Road) {
  live condition = console.condition(road)

  (from, control, to, middle) = (road.from, control_point(road), road.to, along(road, 0.5))

  <Selectable what={:road(road)} label="Road {road.label()}">
    <path class="verge" d="M{from.x} {from.y}Q{control.x} {control.y} {to.x} {to.y}"/>
    <path
      class="road is-{@condition.name}"
      d="M{from.x} {from.y}Q{control.x} {control.y} {to.x} {to.y}"
    />
    <g class="sign is-{@condition.name}" transform="translate({middle.x} {middle.y})">
      <circle class="halo" r="16"/>
      <circle class="plate" r={if @condition == :open { 4 } else { 9 }}/>
      if @condition != :open {
        <text y="4.5">
          if @condition == :shut { "×" } else { "!" }
        </text>
      }
    </g>
  </Selectable>
}

view Town() {
  <g transform="translate({town.x} {town.y})">
    <Selectable what={:carrier(:library(town))} label="{town.label} library">
      <circle class="halo ground" r="35"/>
      <TownLibrary/>
    </Selectable>
    <text class="name town" x="-80" y="-46">{town.label}</text>
    <text class="news" x="-80" y="-30">"you are here"</text>
  </g>
}

// Each caption is placed clear of the roads.
table caption_offset(school: Place) -> (Int, Int) {
  :yaruu        => (-32, -50)
  :urgamal      => (-22, -50)
  :tosontsengel => (30, -52)
  :shiluustei   => (-92, 4)
  :otgon        => (34, -50)
  :ider         => (18, 44)
  else          => (0, 44)
}

view School(school: Place) {
  live awaited = console.shown.awaited_at(school)
  live age = console.now - console.known.news_from(school)

  (x, y) = caption_offset(school)

  <g class="school" data-school={school.name} transform="translate({school.x} {school.y})">
    <Selectable what={:carrier(:library(school))} label="{school.label} school">
      <circle class="halo ground" r="24"/>
      <Schoolhouse/>
    </Selectable>
    <g transform="translate({x} {y})">
      <text class="name">{school.label}</text>
      <text class="news" class.stale={@age >= stale_hours} y="16">
        "news {calendar.roughly(@age)} old"
      </text>
      <g transform="translate({min(@awaited.size, most_spines) * -6} {if y < 0 { -36 } else { 23 }})">
        for i, request in @awaited[..min(@awaited.size, most_spines)] {
          filled = 18 * console.shown.parts_arrived(request) / request.book.parts
          <g class="spine subject-{request.book.subject.name}" data-tip={request.book.title}>
            <rect class="cover" x={i * 12 + 1} width="9" height="18" rx="1.5"/>
            <rect class="pages" x={i * 12 + 1} y={18 - filled} width="9" height={filled}/>
          </g>
        }
        if @awaited.size > most_spines {
          <text class="news" x={most_spines * 12 + 14} y="14">
            "+{@awaited.size - most_spines}"
          </text>
        }
      </g>
    </g>
  </g>
}

view Vehicle(line: Line) {
  live whereabouts = console.whereabouts(line)
  live drive = console.drive(:vehicle(line))

  if @whereabouts is some(seen) {
    point = vehicle_point(seen, console.exact_hour)
    <g
      class="vehicle"
      class.guess={seen.is_guess}
      data-tip={line.label}
      transform="translate({point.x.to_fixed(1)} {(point.y - 6.0).to_fixed(1)})"
    >
      <Selectable what={:carrier(:vehicle(line))} label="{line.label} on the map">
        <circle class="halo" cy="-4" r="27"/>
        <g transform="scale({if seen.leg().to.x < seen.leg().from.x { -1 } else { 1 }} 1)">
          <VehicleBody is_bus={line.is_bus}/>
        </g>
        if @drive is some(drive) {
          <RoofLoad drive={drive}/>
        } else {
          <text class="name" y="-16">"?"</text>
        }
      </Selectable>
    </g>
  }
}

// The drive's files are drawn as parcels on the roof, five to a layer.
view RoofLoad(drive: Drive) {
  for i, file in drive.files key i {
    <rect
      class="parcel subject-{file.errand().book.subject.name}"
      class.request={file is :request(_)}
      x={i % 5 * 6 - 15}
      y={-18 - i / 5 * 6}
      width="6"
      height="6"
      rx="1"
    />
  }
}
