// A grade and number have to give the same street in every later version. If one of these fails,
// the change has moved someone's saved route onto other roads, so mend the change and not the test.
import codec
import sha256
import ../rules/grades { Grade }
import ../scene { Scene }
import ./streets { lay_out }

fn written_out(street: Scene) -> Text {
  level = street.puzzle.opening.level
  var text = "{street.title}\n{street.note}\n"
  for square, tile in level.tiles {
    text.push(level.start.find(square).map(place => '1' + u8(place)) else tile.symbol)
    if square.column == level.columns - 1 { text.add("\n") }
  }

  for wire in level.wires {
    text.add("{wire.from.column} {wire.from.row} {wire.direction.name} {wire.span} {wire.sag}\n")
  }

  text + level.troupe.map(dancer => Text(dancer.name)).join(" ")
}

fn fingerprint(grade: Grade) -> Text {
  all = List.filled_by(999, i => written_out(lay_out(grade, i + 1))).join("\n\n")
  codec.hex(sha256.sha256(all))[..16]
}

test "every street is as it was first published" {
  set_time_limit(480s)
  (grade, published) = each(
    (Grade.gentle, "e7f0b60cb7fe6e4d"),
    (Grade.lively, "b3437c0721f61472"),
    (Grade.grand, "536c8d036e0cbd30"),
  )
  expect fingerprint(grade) == published
}

test "Lively 40 is as it was first published" {
  expect written_out(lay_out(:lively, 40)) == """
    Parrot Water
    No road gets home under high wire alone. Once around the fountain takes eight beats.
    ####T####~,
    #.....###~T
    #.T.o.TT.=G
    321....T.~#
    ,,.,.,.,.~T
    ##...+.,.~+
    ####.....~#
    ##T#T##T,~T
    T#,,#TT#,~#
    5 5 east 5 190
    imani teo odile
    """
}
