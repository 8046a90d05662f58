import ./art/figure { Figure }
import ./art/posture { Posture }
import ./art/projection { center, drawn_height }
import ./cast
import ./rules/level { Level }
import ./rules/procession { Stance }

// A sketch of a dancer as they would have been, with a line where the wire would have met them. The
// dancer never takes the step, so nobody is shown stumbling.
pub view WouldNotClear(level: Level, stance: Stance) {
  wire_y = -drawn_height(level.headroom(stance.square) else return)

  <g class="sketch" transform="translate({center(stance.square).text()})">
    <ellipse class="halo" cy="-60" rx="43" ry="70"/>
    <g class="pencil"><Figure dancer={stance.dancer} posture={Posture.of(stance.pose)}/></g>
    <path class="limit" d="M-40 {wire_y}h80"/>
    <text y="-108">{cast.name(stance.dancer)}</text>
  </g>
}
