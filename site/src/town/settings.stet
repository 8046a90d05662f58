// Makes a place of a plan: its water, its island, and the houses and trees between its lanes.
import ../rules/grid { Direction, Square }
import ../rules/level { Tile, tile_for }
import ../rules/wires { Wire }
import ./brief { Brief }
import ./dice { Dice }
import ./lanes { Lanes }
import ./plan { Plan }
import ./stringing { squares_under }

// What the ring goes around.
pub table Island | tile: Tile | width: Int {
  fountain       | :fountain  | 1
  pond           | :water     | 2
  stalls         | :stall     | 2
}

// Each free square gets one of the `ground` tiles, which are written as they are in a map.
pub table Setting | island: Island | ground: Str {
  town            | :fountain      | "######TT,s"
  harbor          | :fountain      | "####TTT,,s"
  garden          | :pond          | "##TTTTT,,,"
  market          | :stalls        | "###TT,ssss"
  canal           | :fountain      | "#####TTT,,"
}

// This is none if the setting calls for a canal, and there's no room for one.
pub fn furnish(brief: Brief, lanes: Lanes, wires: [Wire], edit dice: Dice) -> Plan? {
  var plan = copy lanes.plan
  for square in lanes.island { plan.put(square, brief.setting.island.tile) }
  for foot in wires.flat_map(wire => [wire.from, wire.to()]) { plan.put(foot, :pole) }

  if brief.setting == :harbor { flood(edit plan, brief.sea_side, edit dice) }
  if brief.setting == :canal and not dig_canal(edit plan, lanes, edit dice) { return none }

  // Nothing is built under a wire, where it would hide the wire's line on the ground.
  overhead = wires.flat_map(squares_under)
  for square in plan.squares() {
    if plan.at(square) is not some(:lawn) or overhead.has(square) { continue }
    tile = tile_for(dice.pick(brief.setting.ground.bytes))
    has_customers = Direction.all.any(way => plan.is_road(square.toward(way)))
    plan.put(square, if tile == :stall and not has_customers { :house } else { tile })
  }

  plan
}

// The sea comes in from one side, as far as the roads and poles let it.
fn flood(edit plan: Plan, side: Direction, edit dice: Dice) {
  var depth = dice.between(1, 3)
  for edge in plan.squares().filter(square => plan.inset(square, side) == 0) {
    for inset in 0..depth {
      square = edge.toward(side, squares: -inset)
      if plan.at(square) is not some(:lawn) { break }
      plan.put(square, :water)
    }

    depth = (depth + dice.between(-1, 1)).clamp(1, 3)
  }
}

// A canal runs from north to south, since that's how the bridges are drawn.
fn dig_canal(edit plan: Plan, lanes: Lanes, edit dice: Dice) -> Bool {
  for column in dice.shuffled(List.filled_by(plan.columns - 2, i => i + 1)) {
    bed = List.filled_by(plan.rows, row => Square { column, row })
    is_free = bed.all(square => match plan.at(square) {
      some(:lawn) => true
      some(:pole) => not plan.is_inside(square)
      some(:street) => not lanes.file.has(square) and not plan.is_road(square.toward(:south))
      else => false
    })

    if not is_free or not bed.any(square => plan.is_road(square)) { continue }
    for square in bed {
      if plan.at(square) is some(:lawn) { plan.put(square, :water) }
      if plan.is_road(square) { plan.put(square, :bridge) }
    }

    return true
  }

  false
}
