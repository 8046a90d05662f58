import ./level { Troupe }
import ./wires { Wire }

fn at(column: Int, row: Int) -> Square { Square { column, row } }

// The wire runs down the sixth column. It's 360 cm high in the middle row, and 410 on either side.
pub fn open_square(take troupe: Troupe) -> Procession {
  map = """
    #####+###
    ###.....#
    4321....G
    ###.....#
    #####+###
    """
  wire = Wire { from: at(5, 0), direction: :south, span: 4, sag: 200 }
  Procession.line_up(Frozen.of(Level(map, [wire], troupe))) else panic("it should line up")
}

test "each dancer's own bow takes them under the wire" {
  var procession = open_square([:odile, :kwesi, :marisol])
  procession.follow([:east, :east, :east, :east, :east])
  expect procession.has_arrived() and procession.beat() == 6
  expect procession.square_of(2) == at(6, 2)
}

test "a step is refused for the leader" {
  var procession = open_square([:kwesi, :odile])
  expect procession.step(:east) and not procession.step(:east)
  expect procession.too_tall(:east) == [Stance { dancer: :kwesi, square: at(5, 2), pose: :tall }]
}

test "a step is refused for a follower, whichever way the leader turns" {
  var procession = open_square([:odile, :kwesi, :teo])
  procession.follow([:east, :east, :east])
  direction = each(Direction.north, Direction.east, Direction.south)
  expect not procession.step(direction) and procession.beat() == 4
  expect procession.too_tall(direction) == [Stance { dancer: :teo, square: at(5, 2), pose: :tall }]
}

test "anyone can pass beside a pole" {
  var procession = open_square([:kwesi, :odile])
  procession.follow([:north, :east, :east, :east, :east, :south, :east])
  expect procession.has_arrived()
}

test "the file can't turn back on itself or leave the street" {
  var procession = open_square([:odile, :kwesi])
  expect not procession.step(:west)
  expect procession.step(:north) and not procession.step(:north)
}

test "a file with a gap in it doesn't line up" {
  expect Procession.line_up(Frozen.of(Level("2.1.G", [], [:odile, :kwesi]))) is none
}

// The model keeps its own count and moves each dancer by hand. A move of none is an undo.
test "any steps and undos match a plain model" (moves: List<Direction?>) {
  var procession = open_square([:odile, :kwesi, :teo])
  var file: List<Square> = [at(3, 2), at(2, 2), at(1, 2)], beat = 1
  var history = List<(List<Square>, Int)>()
  for move in moves {
    if move is some(direction) {
      next: List<Square> = [file[0].toward(direction), file[0], file[1]]
      is_open = file[0] != at(8, 2) and procession.level.is_street(next[0]) and next[0] != file[1]
      is_clear = next.find(at(5, 2)).map(place => (beat + 1) % [3, 4, 2][place] == 0) else true
      expect procession.step(direction) == (is_open and is_clear)
      if is_open and is_clear {
        history.push((file, beat))
        (file, beat) = (next, beat + 1)
      }
    } else {
      procession.undo()
      if history.pop() is some(earlier) { (file, beat) = earlier }
    }

    expect procession.beat() == beat
    expect List.filled_by(3, place => procession.square_of(place)) == file
  }
}

test "a route is followed up to its first refused step, and no further" {
  var procession = open_square([:kwesi, :odile])
  procession.follow([:east, each(Direction.east, Direction.west), :north])
  expect procession.route() == [Direction.east]
}
