import ./dancers { Pose }
import ./grid { Direction, Square }

// Heights are in centimeters.
pub const pole_height = 560

// Heights are printed to the nearest tenth of a meter.
pub fn tenths(centimeters: Int) -> Int { (centimeters + 5) / 10 }

// A wire runs for `span` squares from one pole to another, and its middle hangs `sag` below them.
pub data Wire { from: Square, direction: Direction, span: Int, sag: Int }
  where span >= 2 and 0 <= sag <= pole_height

pub fn Wire.square_at(self, along: Int) -> Square { @from.toward(@direction, squares: along) }

pub fn Wire.to(self) -> Square { @square_at(@span) }

// The wire hangs in a parabola.
pub fn Wire.height_at(self, along: Int) -> Int {
  require 0 <= along <= @span

  pole_height - 4 * @sag * (along * (@span - along)) / (@span * @span)
}

// This is none for a square that the wire doesn't cross.
pub fn Wire.height_over(self, square: Square) -> Int? {
  claim every along in 0..=@span {
    if @square_at(along) == square { result == @height_at(along) }
  }

  claim if result is not none {
    any along in 0..=@span { @square_at(along) == square }
  }

  along = @from.distance_to(square)
  if along > @span or @square_at(along) != square { return none }
  @height_at(along)
}

// Whether a dancer has to bow or sweep to pass under the wire here.
pub fn Wire.is_low_over(self, square: Square) -> Bool {
  @height_over(square) is some(height) and height <= Pose.tall.height
}

pub proof fn sags_toward_the_middle(wire: Wire, outer: Int, inner: Int) {
  require 0 <= outer <= inner <= wire.span / 2
  claim wire.height_at(0) == pole_height
  claim wire.height_at(inner) <= wire.height_at(outer)
  claim wire.height_at(wire.span - outer) == wire.height_at(outer)

  prove outer * (wire.span - outer) <= inner * (wire.span - inner)
}

// A wire that never sagged would pass the claims above.
pub proof fn hangs_its_sag_below_the_poles(wire: Wire, middle: Int) {
  require wire.span == 2 * middle
  claim wire.height_at(middle) == pole_height - wire.sag
}

test "a wire is high beside its poles, low in the middle and nowhere else" {
  wire = Wire { from: Square { column: 1, row: 2 }, direction: :east, span: 4, sag: 200 }
  heights = List.filled_by(7, column => wire.height_over(Square { column, row: 2 }))
  expect heights == [none, 560, 410, 360, 410, 560, none]
  expect wire.height_over(Square { column: 3, row: 3 }) is none
}
