import ../rules/grades { Grade }
import ../rules/level { Level, Tile }
import ./streets { lay_out }

// A wire with a road across it at every square between its poles. Neighboring roads would let a
// dancer walk along under it, so this gives a level for each.
pub fn samplers() -> List<Level> {
  hangings.flat_map(((direction, span, sag)) => List.filled_by(span - 1, i => {
    wire = Wire { from: Square { column: 0, row: 0 }, direction, span, sag }
    road = [-1, 0, 1].map(step => wire.square_at(i + 1).toward(direction.right(), squares: step))
    tiles = Map.of(road, square => (square, Tile.street))
    Level { ..Level("21G", [wire], [:odile, :kwesi]), tiles }
  }))
}

test "every street's wires are hung and crossed as the samplers' are" {
  set_time_limit(480s)
  grade = each(Grade.all)
  for number in 1..=999 {
    level = lay_out(grade, number).puzzle.opening.level
    for wire in level.wires {
      expect hangings.has((wire.direction, wire.span, wire.sag))
      for square in squares_under(wire) {
        expect not (level.is_street(square) and level.is_street(square.toward(wire.direction)))
        expect level.wires.count(other => other.height_over(square) is not none) == 1
      }
    }
  }
}
