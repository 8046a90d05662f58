// Finds room in the picture for things that mustn't cover each other.
import ./projection { Point, point }

pub data Area { left: F64, top: F64, right: F64, bottom: F64 }

// The same shape, measured from this point.
pub fn Area.at(self, origin: Point) -> Area {
  Area {
    left: @left + origin.x,
    top: @top + origin.y,
    right: @right + origin.x,
    bottom: @bottom + origin.y,
  }
}

pub fn Area.is_clear_of(self, taken: [Area]) -> Bool {
  taken.all(
    other => @right <= other.left
      or other.right <= @left
      or @bottom <= other.top
      or other.bottom <= @top
  )
}

// Puts a shape on the free spot that's nearest to where it's wanted, and takes up that room.
pub fn settle(shape: Area, wanted: Point, spots: [Point], edit taken: List<Area>) -> Point {
  spot = spots
      .filter(at => shape.at(at).is_clear_of(taken))
      .min_by(at => (at.x - wanted.x).hypot(at.y - wanted.y))
    else panic("every plate has room for its refusals")
  taken.push(shape.at(spot))
  spot
}

test "shapes settle side by side, as near as they can" {
  shape = Area { left: -1, top: -1, right: 1, bottom: 1 }
  spots = List.filled_by(9, x => point(F64(x), 0))
  var taken = List<Area>()
  expect List.filled_by(3, _ => settle(shape, point(4.1, 5), spots, edit taken).x)
    == [4.0, 6.0, 2.0]
}
