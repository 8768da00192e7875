// The parts of the map that are only there to be looked at.

// Each of these has an x, a y and a scale.
const peaks = [
  (735.0, 140.0, 0.8), (778.0, 150.0, 1.1), (700.0, 158.0, 0.6), (935.0, 232.0, 0.8),
  (872.0, 228.0, 1.0), (822.0, 250.0, 0.85), (955.0, 345.0, 0.9), (810.0, 350.0, 0.9),
  (875.0, 358.0, 1.7), (790.0, 490.0, 0.8), (745.0, 505.0, 0.6), (60.0, 500.0, 0.6),
  (105.0, 515.0, 0.8),
]

const larches = [
  (545.0, 175.0), (562.0, 166.0), (577.0, 180.0), (594.0, 168.0), (975.0, 165.0), (958.0, 176.0),
  (985.0, 186.0), (735.0, 322.0), (752.0, 312.0), (720.0, 308.0), (370.0, 240.0), (387.0, 250.0),
]

const dunes = [
  (190.0, 235.0), (245.0, 215.0), (235.0, 262.0), (290.0, 245.0), (205.0, 292.0), (275.0, 295.0),
  (30.0, 345.0), (65.0, 378.0),
]

const camps = [
  (250.0, 75.0), (272.0, 82.0), (300.0, 560.0), (620.0, 490.0), (640.0, 497.0), (185.0, 545.0),
]

pub view Scenery() {
  <g aria-hidden="true">
    <path class="sand" d="M0 150C90 120 180 190 290 185S370 300 300 335 150 440 0 425Z"/>
    <path
      class="highland"
      d="M1000 0H800C760 70 640 120 680 200S760 300 740 380 660 470 720 520 900 560 1000 540Z"
    />
    <path
      class="contour"
      d="M0 80C120 40 200 130 330 70S520 10 600 0M0 465C120 440 180 520 300 500S400 590 470 600M330 330C380 270 400 300 420 200M560 600C570 520 560 470 600 450"
    />
    <path class="river" d="M830 385C740 340 620 370 540 345S400 420 330 455 120 440 0 570"/>
    <path class="river" d="M790 285C720 300 690 270 700 235S830 190 900 165 970 120 1000 125"/>
    <path class="lake" d="M590 118c10-20 50-22 78-14s22 24-4 30-84 8-74-16Z"/>
    <text x="636" y="123">"Telmen"</text>
    <text x="255" y="322">"Mongol Sands"</text>
    <text x="870" y="376">"Otgontenger"</text>
    for i, (x, y) in dunes key i {
      <path class="dune" transform="translate({x} {y})" d="M0 0q16-15 30-5t16 5M20-9q-3 6 3 10"/>
    }
    for i, (x, y, scale) in peaks key i {
      <g transform="translate({x} {y}) scale({scale})">
        <path class="rock" d="M-36 0-16-26-10-21 2-44 38 0Z"/>
        <path class="shade" d="M2-44 38 0H8L0-18 6-26Z"/>
        <path class="cap" d="M2-44-7-27-1-30 4-24 8-30 15-28Z"/>
      </g>
    }
    for i, (x, y) in larches key i {
      <path class="larch" transform="translate({x} {y})" d="M0-18 5-9H3L7-2H1V2H-1V-2H-7L-3-9H-5Z"/>
    }
    for i, (x, y) in camps key i {
      <path class="ger" transform="translate({x} {y})" d="M-8 0V-5L-2-9H2L8-5V0ZM-1.5 0V-4h3V0"/>
    }
  </g>
}

pub view Schoolhouse() {
  <path class="wall" d="M-14 10V-4H14V10Z"/>
  <path class="roof" d="M-17-3-11-12H11L17-3Z"/>
  <path class="lamp" d="M-10 0h4v5h-4ZM6 0h4v5H6Z"/>
  <path class="door" d="M-2.5 10V1h5v9Z"/>
}

pub view TownLibrary() {
  <path class="wall" d="M-21 16V-2H21V16ZM-10-8V-15H10V-8Z"/>
  <path class="roof grand" d="M-27-2q8-1 10-8H17q2 7 10 8ZM-16-15q7-1 9-8H7q2 7 9 8Z"/>
  <path class="lamp" d="M-17 3h4v7h-4ZM-10 3h4v7h-4ZM6 3h4v7H6ZM13 3h4v7h-4Z"/>
  <path class="door" d="M-3 16V4h6v12Z"/>
}

pub view VehicleBody(is_bus: Bool) {
  if is_bus {
    <path class="bus" d="M-18 5V-8q0-3 3-3H12q4 0 5 5l1 4V5Z"/>
    <path class="glass" d="M-15-8h6v5h-6ZM-7-8h6v5h-6ZM1-8h6v5H1ZM9-8h4l2 5H9Z"/>
  } else {
    <path class="truck" d="M-18 5V-12H5V-8h7l6 7V5Z"/>
    <path class="glass" d="M7-6h4l4 5H7Z"/>
    <path class="letter" d="M-13-8H0V0H-13ZM-13-8l6.5 5L0-8"/>
  }
  <circle class="wheel" cx="-10" cy="6" r="3.5"/>
  <circle class="wheel" cx="10" cy="6" r="3.5"/>
}

pub view Snowcloud() {
  <circle class="whiteout" r="58"/>
  <g transform="translate(0 -44)">
    for flake in 0..7 {
      <circle
        class="flake"
        cx={flake * 8 - 24}
        cy="8"
        r="2.2"
        style.animation-delay="{flake * 5 % 7 * -260}ms"
      />
    }
    <path
      class="cloud"
      d="M-24 10a11 11 0 0 1 0-22 16 16 0 0 1 30-6 13 13 0 0 1 18 8 10 10 0 0 1 0 20Z"
    />
  </g>
}
