import ../plates { plates }
import ../rules/grades { Grade }
import ../rules/grid { Square }
import ../rules/level { Level, Tile }
import ./streets { lay_out }
import ./survey { earliest_finish, has_a_way_around, takes_a_sweep, too_low_for }

// How many rows of this tile, of just this width, have a road all the way around them.
fn islands(level: Level, tile: Tile, width: Int) -> Int {
  level.tiles.count((west, _) => every down in -1..=1 {
    every across in -1..=width {
      square = Square { column: west.column + across, row: west.row + down }
      if down == 0 and 0 <= across < width {
        level.tiles.get(square) == tile
      } else {
        level.is_street(square)
      }
    }
  })
}

fn is_true_of(level: Level, sentence: Str) -> Bool {
  if sentence.strip_prefix("But for the wires, they’d be home on beat ") is some(beat) {
    return earliest_finish(level, []) == beat.to_int()
  }

  match sentence {
    "No road gets home without a full sweep" => takes_a_sweep(level)
    "No road gets home under high wire alone" =>
      not has_a_way_around(too_low_for(400, level.wires), level)
    "Every road home dips under two wires or more" => level.wires.all(spared => {
      not has_a_way_around(too_low_for(400, level.wires.filter(wire => wire != spared)), level)
    })
    "Once around the fountain takes eight beats." => islands(level, :fountain, 1) == 1
    "Once around the pond takes ten beats." => islands(level, :water, 2) == 1
    "Once around the two stalls takes ten beats." => islands(level, :stall, 2) >= 1
    else => false
  }
}

test "every street's note is true of it, and names something to turn around" {
  set_time_limit(480s)
  grade = each(Grade.all)
  for number in 1..=999 {
    street = lay_out(grade, number)
    expect street.note.split_text(". ")
      .list()
      .all(it => is_true_of(street.puzzle.opening.level, it))
    expect street.note.contains("Once around")
    expect street.note.char_count() <= plates[11].note.char_count()
  }
}
