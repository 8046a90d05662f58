import ../plates { plates }

test "on every beat of every plate, the picture has everyone just as the rules do" {
  solution = plates[each(0..plates.size)].puzzle.solution
  var procession = solution
  for beat in reverse 1..=solution.beat() {
    shown = placements(solution.level.troupe, solution.trail, F64(beat))
    expect Map.of(shown, placement => (placement.dancer, (placement.at, placement.posture)))
      == Map.of(
        procession.stances(),
        stance => (stance.dancer, (center(stance.square), Posture.of(stance.pose))),
      )
    procession.undo()
  }
}
