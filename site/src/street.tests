import ./art/heights { height_areas }
import ./playing { numbers }
import ./refusal { every_refusal, sketch_areas }
import ./rules/grades { Grade }
import ./rules/level { Level }
import ./town/streets { lay_out }

fn frame(level: Level) -> Area {
  box = numbers(projection.view_box(level))
  Area { left: box[0], top: box[1], right: box[0] + box[2], bottom: box[1] + box[3] }
}

fn is_within(inner: Area, outer: Area) -> Bool {
  outer.left <= inner.left <= inner.right <= outer.right
    and outer.top <= inner.top <= inner.bottom <= outer.bottom
}

// There are too many to measure in a browser, so this goes by the room that each thing is given.
test "every refusal on every new street has room for its sketches and heights" {
  set_time_limit(900s)
  grade = each(Grade.all)
  for number in 1..=999 {
    for _, puzzle in lay_out(grade, number).puzzle.by_leader() { expect_room(puzzle.opening) }
  }
}

fn expect_room(opening: Procession) {
  picture = frame(opening.level)
  for (procession, refused) in every_refusal(opening) {
    file =
      areas_of(procession, Direction.all.filter(way => procession.is_open(way) and way != refused))
    shown = sketch_areas(procession, refused) + height_areas(opening.level, file)
    for i, area in shown {
      expect is_within(area, picture) and area.is_clear_of(shown[..i] + file)
    }
  }
}
