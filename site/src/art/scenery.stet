import ../rules/grid { Square }
import ../rules/level { Level }
import ./projection { center }

// Picks among a few looks, so that neighbors differ but a square always looks the same.
fn variety(square: Square, choices: Int) -> Int {
  (square.column * 7 + square.row * 11 + square.column * square.column / 3) % choices
}

// A map's tiles are in rows from the back, which is the order to paint them in.
pub view Scenery(level: Level) {
  <g class="scenery">
    for square, tile in level.tiles if tile != :street key "{square.column} {square.row}" {
      <g class="tint-{variety(square, 5)}" transform="translate({center(square).text()})">
        match tile {
          :house => if variety(square, 2) == 0 { <GabledHouse/> } else { <VerandaHouse/> }
          :tree => if variety(square, 3) == 0 { <Palm/> } else { <ShadeTree/> }
          :stall => <Stall/>
          :fountain => <Fountain/>
          :arch => <Arch/>
          :bridge => <Bridge/>
          :water => <path
            class="ripples"
            d="M-14 -12q4 -4 8 0t8 0t8 0M-22 10q4 -4 8 0t8 0M4 4q4 -4 8 0t8 0"
          />
          :lawn | :pole | :street => <Grass/>
        }
      </g>
    }
  </g>
}

view GabledHouse() {
  <path class="shadow" d="M-24 19h44l10 -25h-12z"/>
  <path class="wall" d="M-24 17v-20l17 -13l17 13l8 -20v20l-8 20z"/>
  <path class="shade" d="M10 17v-20l8 -20v20z"/>
  <path class="roof" d="M-27 -1l20 -16l20 16l8 -21l-20 -16l-20 16z"/>
  <path class="shade" d="M-7 -17l20 16l8 -21l-20 -16z"/>
  <path
    class="fine"
    d="M-25.4 -5l20 -16l20 16M-23.8 -9.4l20 -16l20 16M-22.2 -13.6l20 -16l20 16M-20.6 -17.8l20 -16l20 16"
  />
  <path class="white" d="M-21 2h6v8h-6zM1 2h6v8h-6zM-18 2v8M4 2v8"/>
  <path class="door" d="M-11 17v-12a4 4 0 0 1 8 0v12z"/>
  <circle class="white" cx="-7" cy="-7" r="2.2"/>
}

view VerandaHouse() {
  <path class="shadow" d="M-27 19h50l9 -24h-12z"/>
  <path class="wall" d="M-27 17v-20h41l4 -23l4 3v20l-8 20z"/>
  <path class="shade" d="M14 17v-20l4 -23l4 3v20z"/>
  <path class="white" d="M-23 1h7v7h-7zM3 1h7v7h-7zM-19.5 1v7M6.5 1v7"/>
  <path class="door" d="M-10 17v-16h7v16z"/>
  <path class="white" d="M-27 11h15v6h-15zM-1 11h15v6h-15z"/>
  <path class="roof" d="M-30 -2h46l3 -25h-44z"/>
  <path
    class="fine"
    d="M-23.5 -2l4.7 -25M-17 -2l4.4 -25M-10.5 -2l4.2 -25M-4 -2l4 -25M2.5 -2l3.7 -25M9 -2l3.4 -25"
  />
  <path class="fine" d="M-24 11v6m3 0v-6m3 0v6m3 0v-6M2 11v6m3 0v-6m3 0v6m3 0v-6"/>
}

view Palm() {
  <ellipse class="shadow" cx="4" cy="15" rx="15" ry="4"/>
  <path class="wood" d="M-6 15q0 -20 6 -37h2q-4 18 -3 37z"/>
  <path class="fine" d="M-6 9h5M-5 2h4M-4 -5h4M-3 -12h3"/>
  for side in [1, -1] {
    for angle in [-50, -12, 28] {
      <path
        class="frond"
        transform="translate(1 -22) scale({side} 1) rotate({angle})"
        d="M0 0q13 -11 25 3l-6 -2l-1 3l-4 -4l-2 3l-3 -4l-3 3z"
      />
    }
  }
  <circle class="wood" cx="1" cy="-20" r="2.4"/>
}

view ShadeTree() {
  <ellipse class="shadow" cx="4" cy="16" rx="19" ry="5"/>
  <path class="wood" d="M-5 16q3 -9 -3 -19h4l3 6l3 -6h4q-7 10 -4 19z"/>
  <path
    class="crown"
    d="M-15 -1a8 8 0 0 1 -6 -13a9 9 0 0 1 9 -11a11 10 0 0 1 19 -2a9 9 0 0 1 12 10a8 8 0 0 1 -3 15a11 7 0 0 1 -15 1a11 6 0 0 1 -16 0z"
  />
  <path
    class="fine"
    d="M-15 -11q2 4 6 2q3 3 6 0M2 -18q3 3 6 1q3 2 5 -1M-9 -20q2 2 5 1M4 -7q3 2 6 0"
  />
}

view Stall() {
  <path class="shadow" d="M-20 18h40l6 -16h-40z"/>
  <path class="wood" d="M-20 7h34v9h-34zM-19 7v-16M13 7v-16"/>
  for x in [-14, -8, -2, 4, 9] { <circle class="fruit" cx={x} cy="4.5" r="2.8"/> }
  <path class="white" d="M-23 -6l6 -16h40l-6 16z"/>
  for x in [-23, -7, 9] {
    <path class="awning" d="M{x} -6l6 -16h8l-6 16a4 3.5 0 0 1 -8 0z"/>
  }
  <path class="white" d="M-15 -6a4 3.5 0 0 0 8 0M1 -6a4 3.5 0 0 0 8 0"/>
}

view Fountain() {
  <path class="stone" d="M-25 1v6a25 15 0 0 0 50 0v-6z"/>
  <ellipse class="stone" cy="1" rx="25" ry="15"/>
  <ellipse class="pool" cy="1" rx="20.5" ry="11.5"/>
  <path class="stone" d="M-5 3q4 -7 3 -14q-8 -1 -9 -6h22q-1 5 -9 6q-1 7 3 14q-5 3 -10 0z"/>
  <path class="ripples" d="M0 -17v-20M0 -19q-5 -26 -13 -5t-3 24M0 -19q5 -26 13 -5t3 24"/>
}

view Bridge() {
  for y in [-25, 32] {
    <path
      class="wood"
      transform="translate({-y / 3} {y})"
      d="M-31 0v-7q31 -9 62 0v7h-2v-5l-18 -3v8h-2v-8h-18v8h-2v-8l-18 3v5z"
    />
  }
}

view Arch() {
  <ellipse class="welcome" rx="23" ry="16"/>
  <path class="star" d="M0 -11l4 8l12 3l-12 3l-4 8l-4 -8l-12 -3l12 -3z"/>
  <path class="arch" d="M-30 0v-88a30 27 0 0 1 60 0v88h-3v-88a27 24 0 0 0 -54 0v88z"/>
  for i in 0..11 {
    <g class="garland-{i % 2}" transform="translate(0 -86) rotate({i * 20 - 100})">
      <path class="frond" d="M0 -29q-5 -8 0 -15q5 7 0 15z"/>
      <circle class="blossom" cy="-28" r="4.6"/>
    </g>
  }
}

view Grass() {
  <path class="grass" d="M-16 10l-2 -5m4 5v-7m2 7l2 -5M12 -8l-2 -4m4 4v-6m2 6l2 -4"/>
}
