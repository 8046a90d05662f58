// A refused step is sketched in the sky, since a dancer's next square is where the one in front is
// standing. A fine line ties each sketch to its dancer.
import ./art/choreography { Placement, placements }
import ./art/figure { Figure }
import ./art/projection { Point, center, drawn_height, mix, point }
import ./art/room { Area, settle }
import ./cast
import ./rules/dancers { Dancer }
import ./rules/grid { Direction, Square }
import ./rules/level { Level }
import ./rules/procession { Procession, Stance }

// The sketches stand on this line, just behind the first row.
const skyline = -34.0
const sketch_area = Area { left: -52, top: -121, right: 52, bottom: 4 }

// This has room for a pole and the start of its wire, or for the arch.
const post_area = Area { left: -40, top: -143, right: 40, bottom: 0 }

// The room that a dancer takes, whichever way they face, above the tips of their stilts.
pub fn area_of(stance: Stance) -> Area {
  Area { left: -44, top: -drawn_height(stance.pose.height) - 4.0, right: 44, bottom: -4 }.at(
    center(stance.square)
  )
}

// The stance that a dancer has, the one that was refused them, and how that would have looked.
data Blame { key dancer: Dancer, standing: Stance, refused: Stance, look: Placement }

// These are listed from the left of the picture, so that their lines don't cross.
fn blames(procession: Procession, direction: Direction) -> List<Blame> {
  trail = procession.trail + [procession.square_of(0).toward(direction)]
  looks = placements(procession.level.troupe, trail, F64(procession.beat() + 1))
  procession.too_tall(direction)
    .map(refused => Blame {
      dancer: refused.dancer,
      standing: procession.stances().first_where(it => it.dancer == refused.dancer)
        else panic("they're in the file"),
      refused,
      look: looks.first_where(it => it.dancer == refused.dancer) else panic("they're in the file"),
    })
    .sorted_by(blame => center(blame.standing.square).x)
}

// A free place in the sky for each sketch, in the same order.
fn berths(procession: Procession, blamed: [Blame]) -> List<Point> {
  level = procession.level
  var taken = procession.stances().map(area_of)
  for square, tile in level.tiles {
    if tile is :pole | :arch { taken.push(post_area.at(center(square))) }
  }

  west = center(Square { column: 1, row: level.rows })
  east = center(Square { column: level.columns - 1, row: 1 })
  spots = List.filled_by(101, i => point(mix(west.x, east.x, F64(i) / 100.0), skyline))
  blamed
    .map(blame => settle(sketch_area, center(blame.standing.square), spots, edit taken))
    .sorted_by(spot => spot.x)
}

pub view WouldNotClear(procession: Procession, direction: Direction) {
  blamed = blames(procession, direction)
  spots = berths(procession, blamed)

  for i, blame in blamed {
    chest = center(blame.standing.square).raised(blame.standing.pose.height * 3 / 4)
    <path class="tie" d="M{spots[i].text()}L{chest.text()}"/>
    <Sketch level={procession.level} blame={blame} at={spots[i]}/>
  }
}

// A sketch of a dancer as they would have been, with a line where the wire would have met them. The
// dancer never takes the step, so nobody is shown stumbling.
view Sketch(level: Level, blame: Blame, at: Point) {
  wire_y = -drawn_height(level.headroom(blame.refused.square) else return)

  <g class="sketch" transform="translate({at.text()})">
    <rect class="halo" x="-50" y="-121" width="100" height="125" rx="12"/>
    <g class="pencil" transform="scale({blame.look.facing} 1)">
      <Figure dancer={blame.dancer} posture={blame.look.posture}/>
    </g>
    <path class="limit" d="M-40 {wire_y}h80"/>
    <text y="-102">{cast.name(blame.dancer)}</text>
  </g>
}
