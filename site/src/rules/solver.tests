import ./dancers { Dancer }
import ./level { Level, Troupe }
import ./wires { Wire }

// Straight on, the leader reaches the wire on beat 7. Each turn around the fountain adds 8.
fn fountain(take troupe: Troupe) -> Procession {
  map = """
    ###...#+#
    ###.o.###
    21......G
    #########
    #######+#
    """
  wire = Wire { from: Square { column: 7, row: 0 }, direction: :south, span: 4, sag: 200 }
  Procession.line_up(Frozen.of(Level(map, [wire], troupe))) else panic("it should line up")
}

test "the solver goes around the fountain as often as it has to" {
  expect solve(fountain([:odile, :kwesi]))?.beat() == 16
  expect solve(fountain([:odile, :marisol]))?.beat() == 40
}

test "no detour helps a leader who only bows on even beats to reach an odd square" {
  expect solve(fountain([:kwesi, :odile])) is none
}

test "a hint gives the next step, or how far to go back" {
  var procession = fountain([:odile, :kwesi])
  procession.follow([:east, :east, :east, :east])
  expect hint(procession) == Hint.go(:north, 11)
  procession.follow([:east])
  expect hint(procession) == Hint.undo(1)
}

// Tries every route up to a last beat, and remembers nothing.
fn earliest_arrival(procession: Procession, last_beat: Int) -> Int? {
  if procession.has_arrived() { return procession.beat() }
  if procession.beat() == last_beat { return none }
  var arrivals = List<Int>()
  for direction in Direction.all {
    var next = copy procession
    if next.step(direction) and earliest_arrival(next, last_beat) is some(beat) {
      arrivals.push(beat)
    }
  }

  arrivals.min()
}

test "the solver finds what trying every route finds" {
  opening = fountain([each(Dancer.all), each(Dancer.all)])
  found = solve(opening)?.beat() else 99
  expect min(found, 31) == (earliest_arrival(opening, 30) else 31)
}
