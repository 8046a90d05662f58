import unicode
import ./plates { plates }
import ./rules/grades { Grade }
import ./scene { Scene }
import ./town/streets { Number }

pub type PlateIndex = Int where 0 <= it < plates.size

// Somewhere in the guide that a player can turn to.
pub type Folio = plate(PlateIndex) | street(Grade, Number)

// A street is laid out afresh, which takes a moment.
pub fn Folio.open(self) -> Scene {
  match self {
    :plate(index) => plates[index].scene()
    :street(grade, number) => streets.lay_out(grade, number)
  }
}

pub fn Folio.label(self) -> Text {
  match self {
    :plate(index) => "Plate {plates[index].numeral}"
    :street(grade, number) => "{grade.title} {number}"
  }
}

// What its route is saved under.
pub fn Folio.key(self) -> Text {
  match self {
    :plate(index) => plates[index].numeral
    :street(grade, number) => "{grade.name}-{number}"
  }
}

pub fn Folio.from_key(key: Str) -> Folio? {
  if plates.find_where(plate => plate.numeral == key) is some(index) { return :plate(index) }
  (grade, number) = key.cut('-')
  :street(try Grade.from_name(grade), try read_number(try number))
}

pub fn read_number(typed: Str) -> Number? { Number.of(try unicode.trim(typed).parse_digits(10)) }

// The one that's this far on among the twelve plates, or within its grade.
pub fn Folio.turned(self, pages: Int) -> Folio? {
  match self {
    :plate(index) => :plate(try PlateIndex.of(index + pages))
    :street(grade, number) => :street(grade, try Number.of(number + pages))
  }
}

test "every plate and street has a key of its own" {
  var folios = List.filled_by(12, index => Folio.plate(index))
  for grade in Grade.all {
    folios += List.filled_by(999, i => Folio.street(grade, i + 1))
  }

  expect folios.all(folio => Folio.from_key(folio.key()) == folio)
}

test "a number is typed as digits, from 1 to 999" {
  expect ["1", "999", " 40 ", "007"].map(read_number) == [1, 999, 40, 7]
  expect read_number(each("0", "1000", "2.5", "zrh", "", " ", "-7", "7a", "1e2", "1 2")) is none
  expect read_number("18446744073709551623") is none
}
