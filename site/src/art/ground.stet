import ../rules/grid { Square }
import ../rules/level { Level, Tile }
import ./projection { on_the_ground }

// One path for all the squares of a kind.
fn outline(level: Level, is_wanted: fn(Tile) -> Bool) -> Text {
  var path = ""
  for square, tile in level.tiles {
    if is_wanted(tile) { path.add("M{square.column} {square.row}m-.5 -.5h1v1h-1z") }
  }

  path
}

pub view Ground(level: Level) {
  streets = outline(level, tile => tile.is_street)

  <g transform={on_the_ground}>
    <rect
      class="wash"
      x="-.62"
      y="-.62"
      width={F64(level.columns) + 0.24}
      height={F64(level.rows) + 0.24}
      rx=".3"
    />
    <rect class="lawn" x="-.5" y="-.5" width={level.columns} height={level.rows} rx=".2"/>
    <path class="water" d={outline(level, tile => tile == :water)}/>
    <path class="curb" d={streets}/>
    <path class="paving" d={streets}/>
  </g>
}

// A shape that lies on one square, a little inside its edges.
pub view Patch(square: Square, size: F64 = 0.86, ...rect) {
  <rect
    transform={on_the_ground}
    x={F64(square.column) - size / 2.0}
    y={F64(square.row) - size / 2.0}
    width={size}
    height={size}
    rx=".1"
    ...
  />
}
