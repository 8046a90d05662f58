import test_tabs
import ../playing { first_plate_with, open_plate }
import ../rules/dancers { Pose }
import ./projection { drawn_height }
import ./tracing { outline, reach }

with test_tabs

// A dancer's outline in each of their poses, as the margin draws it.
pub fn studies_of(dancer: Dancer) -> Map<Pose, List<Point>> {
  tab = open_plate(first_plate_with(dancer).title)
  var studies = Map<Pose, List<Point>>()
  for phase, pose in dancer.cycle() {
    if studies.has(pose) { continue }
    studies[pose] = outline(tab, ".wears-{dancer.name} .cycle > :nth-child({phase + 1}) .figure")
  }

  studies
}

// The crests are all as tall, but a narrow one dips further when it tilts.
test "every costume is drawn as high as its pose is said to be" {
  for pose, figure in studies_of(each(Dancer.all)) {
    shortfall = if pose == :tall { 1 } else { 20 }
    expect drawn_height(pose.height - shortfall) < reach(figure) < drawn_height(pose.height + 1)
  }
}
