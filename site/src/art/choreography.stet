import ../rules/dancers { Dancer, Pose }
import ../rules/grid { Square }
import ./posture { Posture }
import ./projection { Point, center, mix }

// `facing` is 1 for the right and -1 for the left, and passes between them in a turn.
pub data Placement { key dancer: Dancer, at: Point, facing: F64, posture: Posture, opacity: F64 }

// Where everyone is at a moment that may fall between beats, listed from the back of the picture.
// From the trail's end, each dancer goes straight on for one more beat, fading, and is then gone.
pub fn placements(troupe: [Dancer], trail: [Square], moment: F64) -> List<Placement> {
  beat = moment.floor().to_int() else panic("a moment is a number")
  share = moment - F64(beat)
  var shown = List<Placement>()
  for place, dancer in troupe {
    from = troupe.size + beat - place - 2
    if from >= trail.size { continue }
    is_leaving = from == trail.size - 1
    here = center(trail[from])
    next = if is_leaving {
      center(trail[from - 1]).mixed(here, 2.0)
    } else {
      center(trail[from + 1])
    }

    shown.push(Placement {
      dancer,
      at: here.mixed(next, share),
      facing: mix(
        facing(trail, from, troupe.size),
        facing(trail, min(from + 1, trail.size - 1), troupe.size),
        eased(eased(share)),
      ),
      posture: between(dancer.pose_on(beat), dancer.pose_on(beat + 1), share),
      opacity: if is_leaving { 1.0 - eased(share) } else { 1.0 },
    })
  }

  shown.sorted_by(placement => placement.at.y)
}

// A crest gets to a wire ahead of the stilts, and the wings leave it after them. So dancers sink
// early in a step, and rise late.
fn between(from: Pose, to: Pose, share: F64) -> Posture {
  (start, end) = if to.height < from.height { (0.05, 0.7) } else { (0.3, 0.95) }
  change = ((share - start) / (end - start)).clamp(0.0, 1.0)
  Posture.of(from).mixed(Posture.of(to), eased(change)).striding(share)
}

// Dancers face the way that they last went across the picture. Until then they face east, unless
// the whole file lined up heading west.
fn facing(trail: [Square], index: Int, dancers: Int) -> F64 {
  for i in reverse 1..=index {
    if trail[i].column != trail[i - 1].column { return F64(trail[i].column - trail[i - 1].column) }
  }

  if trail[dancers - 1] == trail[0].toward(:west, squares: dancers - 1) { -1.0 } else { 1.0 }
}

fn eased(share: F64) -> F64 { share * share * (3.0 - 2.0 * share) }

test "on a beat, each dancer is on their square and in their pose" {
  trail = List.filled_by(4, i => Square { column: 5 - i, row: 0 })
  shown = placements([:odile, :kwesi], trail, 3.0)
  expect shown.map(placement => placement.at.x) == [128.0, 192.0]
  expect shown.map(placement => placement.posture) == [Posture.of(:bow), Posture.of(:tall)]
  expect shown.all(placement => placement.facing == -1.0)
}

test "a file that comes in from the east faces west from the start, to its last dancer" {
  trail = List.filled_by(3, i => Square { column: 5 - i, row: 0 })
  expect placements([:odile, :kwesi, :teo], trail, 1.0).all(placement => placement.facing == -1.0)
}
