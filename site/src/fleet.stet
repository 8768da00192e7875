import ./console
import ./network { Carrier }
import ./pieces { DriveGauge, UnseenGauge }
import ./province { Line }
import ./scenery { VehicleBody }
import ./wording

pub view Fleet() {
  <section class="fleet" aria-label="Vehicles">
    for line in Line.all { <VehicleCard line={line}/> }
  </section>
}

view VehicleCard(line: Line) {
  live vehicle = Carrier.vehicle(line)
  live drive = console.drive(@vehicle)
  live whereabouts = console.whereabouts(line)

  <button
    class="plain panel"
    data-line={line.name}
    aria-pressed={console.selection == :carrier(@vehicle)}
    on.click={console.select(:carrier(@vehicle))}
  >
    <span class="title">
      <svg viewBox="-20 -14 40 25" width="32" aria-hidden="true">
        <VehicleBody is_bus={line.is_bus}/>
      </svg>
      <b>{line.label}</b>
      if @drive is some(drive) {
        <small>"{drive.used()}/{drive.capacity} MB"</small>
      }
    </span>
    if @drive is some(drive) {
      <DriveGauge drive={drive}/>
    } else {
      <UnseenGauge/>
    }
    <span class="doing" class.trouble={@whereabouts?.trip.is_snowed_in else true}>
      {wording.status(@whereabouts)}
    </span>
  </button>
}
