fn at(column: Int, row: Int) -> Square { Square { column, row } }

fn crossroads(sag: Int) -> Level {
  map = """
    ##+##
    21.=~
    +...+
    ##.G#
    ##+##
    """
  across = Wire { from: at(0, 2), direction: :east, span: 4, sag: 100 }
  down = Wire { from: at(2, 0), direction: :south, span: 4, sag }
  Level(map, [across, down], [:odile, :kwesi])
}

test "a map gives the streets, the starting file and the arch" {
  level = crossroads(200)
  expect level.start == [at(1, 1), at(0, 1)] and level.arch == at(3, 3)
  expect level.is_street(each(at(0, 1), at(2, 1), at(3, 1), at(3, 3)))
  expect not level.is_street(each(at(0, 0), at(2, 0), at(4, 1), at(-1, 1)))
}

test "where two wires cross, the lower one counts" {
  expect crossroads(200).headroom(at(2, 2)) == 360
  expect crossroads(50).headroom(at(2, 2)) == 460
  expect crossroads(200).headroom(at(3, 3)) is none
}

test "a pose that would just touch a wire doesn't clear it" {
  expect crossroads(159).tallest_pose(at(2, 2)) == Pose.tall
  expect crossroads(160).tallest_pose(at(2, 2)) == Pose.bow
  expect crossroads(240).tallest_pose(at(2, 2)) == Pose.sweep
  expect crossroads(320).tallest_pose(at(2, 2)) is none
}
