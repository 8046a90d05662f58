import ./dancers { Pose, common_period }
import ./procession { Procession }

// A dancer's pose on reaching a square that's this many steps ahead of the leader. Each gets there
// a beat after the one in front.
pub fn pose_on_reaching(procession: Procession, place: Int, steps: Int) -> Pose {
  procession.level.troupe[place].pose_on(procession.beat() + steps + place)
}

// The tallest that anyone will be on that square.
pub fn tallest_on_reaching(procession: Procession, steps: Int) -> Pose {
  var tallest = Pose.sweep
  for place in 0..procession.level.troupe.size {
    pose = pose_on_reaching(procession, place, steps)
    if pose.height > tallest.height { tallest = pose }
  }

  tallest
}

// The distances at which the whole file would pass under a wire that needs this pose.
pub fn openings(procession: Procession, needed: Pose) -> List<Int> {
  List
    .filled_by(common_period, i => i + 1)
    .filter(steps => tallest_on_reaching(procession, steps).height <= needed.height)
}
