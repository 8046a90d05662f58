import ../plates { plates }
import ../rules/grid { Direction }

test "on every beat of every plate, the picture has everyone just as the rules do" {
  solution = plates[each(0..plates.size)].puzzle.solution
  var procession = solution
  for beat in reverse 1..=solution.beat() {
    shown = placements(solution.level.troupe, solution.trail, F64(beat))
    expect Map.of(shown, placement => (placement.dancer, (placement.at, placement.posture)))
      == Map.of(
        procession.stances(),
        stance => (stance.dancer, (center(stance.square), Posture.of(stance.pose))),
      )
    procession.undo()
  }
}

test "on every plate, each dancer is in the arch in turn, in their own pose, and then is gone" {
  solution = plates[each(0..plates.size)].puzzle.solution
  troupe = solution.level.troupe
  for place, dancer in troupe {
    beat = solution.beat() + place
    shown = placements(troupe, solution.trail, F64(beat))
    expect shown.size == troupe.size - place
    in_the_arch = shown.filter(placement => placement.at == center(solution.level.arch))
    expect in_the_arch.map(placement => (placement.dancer, placement.posture))
      == [(dancer, Posture.of(dancer.pose_on(beat)))]
  }

  expect placements(troupe, solution.trail, F64(solution.beat() + troupe.size)).is_empty()
}

test "straight on through every arch is off the map, where there's no wire" {
  level = plates[each(0..plates.size)].puzzle.opening.level
  for side in Direction.all {
    if not level.is_street(level.arch.toward(side)) { continue }
    beyond = level.arch.toward(side, squares: -1)
    expect not level.tiles.has(beyond) and level.headroom(beyond) is none
  }
}
