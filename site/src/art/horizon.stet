import ../rules/grid { Square }
import ./projection { center }

// The hills behind the town. They're drawn 700 wide, and stretched to fit the street.
pub view Horizon(columns: Int) {
  width = center(Square { column: columns, row: 0 }).x

  <g transform="translate(-20 -30) scale({width / 700.0} 1)">
    <circle class="sun" cx="132" cy="-78" r="24"/>
    <path
      class="cloud"
      d="M126 -64q6 -12 20 -8q10 -16 28 -6q16 -4 20 8q14 0 18 6zM500 -92q8 -10 20 -6q12 -14 28 -4q18 -2 24 10z"
    />
    <path
      class="far"
      d="M10 0Q70 -20 120 -42t90 -8q40 -6 80 -30t90 6q50 22 100 12t90 10Q640 -26 700 0z"
    />
    <path class="near" d="M0 0Q50 -34 100 -28t110 4q50 -26 100 -14t110 12q60 -24 120 -10T700 0z"/>
    <path
      class="hatching"
      d="M300 -78l-14 20m24 -24l-12 24m22 -25l-8 20M130 -42l-10 10m22 -14l-10 14M500 -61l-12 14m22 -15l-9 13M262 -36l-14 16m26 -17l-12 18m24 -17l-9 14M470 -34l-12 14m24 -16l-11 17"
    />
    for (x, y) in [(392, -108), (414, -98), (432, -112)] key x {
      <path class="ibis" d="M{x} {y}q4 -4 7 1q3 -5 8 -3"/>
    }
  </g>
}
