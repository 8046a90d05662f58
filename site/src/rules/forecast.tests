import ./grid { Direction, Square }
import ./level { Level, Troupe }
import ./wires { Wire }

type Distance = Int where 1 <= it <= 60

test "a wire is passed just when it's at an opening" (
  troupe: Troupe,
  walked: Distance,
  steps: Distance,
  is_slack: Bool,
) {
  from = Square { column: 3 + walked + steps, row: -2 }
  wire = Wire { from, direction: :south, span: 4, sag: if is_slack { 280 } else { 200 } }
  level = Level("4321{".".repeat(125)}G", [wire], troupe)
  var procession = Procession.line_up(Frozen.of(level)) else panic("it should line up")
  procession.follow(List.filled(walked, Direction.east))
  is_forecast = openings(procession, if is_slack { :sweep } else { :bow }).has(steps)
  procession.follow(List.filled(126, Direction.east))
  expect procession.has_arrived() == is_forecast
}
