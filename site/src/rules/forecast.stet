import ./dancers { Pose, common_period }
import ./procession { Procession }

// A dancer's pose on reaching a square that's this many steps ahead of the leader. Each gets there
// a beat after the one in front.
pub fn pose_on_reaching(procession: Procession, place: Int, steps: Int) -> Pose {
  procession.level.troupe[place].pose_on(procession.beat() + steps + place)
}

// The tallest that anyone will be on that square.
pub fn tallest_on_reaching(procession: Procession, steps: Int) -> Pose {
  claim every pose: Pose {
    (result.height <= pose.height) == every place in 0..procession.level.troupe.size {
      pose_on_reaching(procession, place, steps).height <= pose.height
    }
  }

  var tallest = Pose.sweep
  for place in 0..procession.level.troupe.size {
    invariant every limit: Pose {
      (tallest.height <= limit.height) == every ahead in 0..place {
        pose_on_reaching(procession, ahead, steps).height <= limit.height
      }
    }

    pose = pose_on_reaching(procession, place, steps)
    if pose.height > tallest.height { tallest = pose }
  }

  tallest
}

pub fn is_in_time(procession: Procession, needed: Pose, steps: Int) -> Bool {
  tallest_on_reaching(procession, steps).height <= needed.height
}

// The distances at which the whole file would pass under a wire that needs this pose, whether or
// not there's a road of that length.
pub fn openings(procession: Procession, needed: Pose) -> List<Int> {
  List.filled_by(common_period, i => i + 1).filter(steps => is_in_time(procession, needed, steps))
}
