fn laid_out(grade: Grade, seed: u32) -> (Brief, Lanes) {
  var dice = Dice(seed)
  brief = Brief(grade, Int(seed), edit dice)
  loop {
    var lanes = lay(brief, edit dice) else continue
    if lanes.add_back_lanes(grade, edit dice, _ => true) { return (brief, lanes) }
  }
}

test "the lanes join up, and end only at the start and the arch" (grade: Grade, seed: u32) {
  (brief, Lanes { plan, file, arch, .. }) = laid_out(grade, seed)
  tail = file[brief.dancers - 1]
  expect plan.inset(tail, brief.start_side) == 0 and plan.inset(arch, brief.arch_side) == 0
  for square in plan.squares().filter(it => plan.is_road(it)) {
    ways = Direction.all.count(way => plan.is_road(square.toward(way)))
    expect (ways == 1) == (square == tail or square == arch)
    expect plan.steps_between(square, arch) is not none
  }
}

test "a lane can't run beside another, or touch one at a corner" {
  var plan = Plan(4, 3)
  expect plan.pave([Square { column: 0, row: 0 }, Square { column: 1, row: 0 }])
  expect not plan.pave([Square { column: 0, row: 1 }, Square { column: 1, row: 1 }])
  expect not plan.pave([Square { column: 2, row: 1 }])
  expect plan.pave([Square { column: 1, row: 1 }, Square { column: 2, row: 1 }])
  expect plan.map([Square { column: 0, row: 0 }]) == "1.,,\n,..,\n,,,,"
}
