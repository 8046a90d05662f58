import ./art/figure { Figure }
import ./art/posture { Posture }
import ./art/projection { center, drawn_height }
import ./cast
import ./rules/level { Level }
import ./rules/procession { Stance }

// Neighbors' sketches overlap. So that none hides another's name, the halos all go underneath, and
// the sketches are drawn from the back of the picture.
pub view WouldNotClear(level: Level, stances: [Stance]) {
  for stance in stances {
    road = center(stance.square)
    <ellipse class="halo" cx={road.x} cy={road.y - 60.0} rx="43" ry="70"/>
  }
  for stance in stances.sorted_by(other => other.square.row) {
    is_in_front = stances.any(other => other.square == stance.square.toward(:north))
    <Sketch level={level} stance={stance} is_in_front={is_in_front}/>
  }
}

// A sketch of a dancer as they would have been, with a line where the wire would have met them. The
// dancer never takes the step, so nobody is shown stumbling.
view Sketch(level: Level, stance: Stance, is_in_front: Bool) {
  wire_y = -drawn_height(level.headroom(stance.square) else return)

  <g class="sketch" transform="translate({center(stance.square).text()})">
    <g class="pencil"><Figure dancer={stance.dancer} posture={Posture.of(stance.pose)}/></g>
    <path class="limit" d="M-40 {wire_y}h80"/>
    // In front of another sketch, a name overhead would seem to be that dancer's.
    if is_in_front {
      <text class="beside" x="45" y={wire_y + 4.0}>{cast.name(stance.dancer)}</text>
    } else {
      <text y="-108">{cast.name(stance.dancer)}</text>
    }
  </g>
}
