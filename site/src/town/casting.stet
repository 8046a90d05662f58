// Finds a file that the wires delay by the right number of beats.
import ../rules/dancers { Dancer, Pose }
import ../rules/grades { least_delay }
import ../rules/grid { Direction, Square }
import ../rules/level { Troupe }
import ./brief { Brief, can_sweep }
import ./dice { Dice }
import ./lanes { Lanes }
import ./stringing { Line }

const auditions = 12

pub fn cast(brief: Brief, lanes: Lanes, lines: [Line], edit dice: Dice) -> Troupe? {
  soonest = max(brief.grade.soonest, 1 + lanes.shortest_way() + least_delay)
  others = Dancer.all.filter(it => it != brief.star and (can_sweep(it) or not brief.takes_a_sweep))
  for _ in 0..auditions {
    file = dice.shuffled(others)[..brief.dancers - 1] + [brief.star]
    troupe = dice.shuffled(file)
    if finish(lanes, lines, troupe, brief.grade.latest) is some(beat) and beat >= soonest {
      return Troupe.of(troupe)
    }
  }

  none
}

// The earliest finish, if it comes by the last beat and the file can get to the ring by then. The
// solver is too slow to try every file. This follows just the leader, and only steps under a wire
// if those behind will be low enough in their turn.
fn finish(lanes: Lanes, lines: [Line], troupe: [Dancer], last_beat: Int) -> Int? {
  plan = lanes.plan
  var needs = List.filled(plan.columns * plan.rows, Pose.tall)
  for line in lines {
    for square in line.low { needs[plan.index(square)] = :bow }
    for square in line.slack { needs[plan.index(square)] = :sweep }
  }

  var leaders: List<(Square, Direction)> = [
    (lanes.file[0], try lanes.file[1].direction_to(lanes.file[0])),
  ]
  var last_seen = List.filled(needs.size * 4, 0), has_met_ring = false
  for beat in 2..=last_beat {
    tallest =
      try List.filled_by(troupe.size, place => troupe[place].pose_on(beat + place).height).max()
    var moved = List<(Square, Direction)>()
    for (from, heading) in leaders {
      for way in [heading, heading.left(), heading.right()] {
        square = from.toward(way)
        if not plan.is_road(square) or tallest > needs[plan.index(square)].height { continue }
        if square == lanes.arch {
          return if has_met_ring { beat } else { none }
        }

        if square.distance_to(lanes.island[0]) == 1 { has_met_ring = true }
        edit seen = last_seen[plan.index(square) * 4 + Int(way)]
        if seen != beat { moved.push((square, way)) }
        seen = beat
      }
    }

    leaders = moved
  }

  none
}
