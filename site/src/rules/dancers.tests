test "each dance repeats as the margin says" {
  (dancer, steps) = each(
    (Dancer.teo, "tall bow tall bow tall bow tall"),
    (Dancer.imani, "tall bow sweep bow tall bow sweep"),
    (Dancer.anselm, "tall tall bow sweep sweep bow tall"),
  )
  expect List.filled_by(7, i => dancer.pose_on(i + 1).name).join(" ") == steps
}
