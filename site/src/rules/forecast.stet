import ./dancers { Pose, common_period }
import ./grid { Direction }
import ./procession { Procession }
import ./solver { Situation, situation }

// A dancer's pose on reaching a square that's this many steps ahead of the leader. Each gets there
// a beat after the one in front.
pub fn pose_on_reaching(procession: Procession, place: Int, steps: Int) -> Pose {
  procession.level.troupe[place].pose_on(procession.beat() + steps + place)
}

// The tallest that anyone will be on that square.
pub fn tallest_on_reaching(procession: Procession, steps: Int) -> Pose {
  var tallest = Pose.sweep
  for place in 0..procession.level.troupe.size {
    pose = pose_on_reaching(procession, place, steps)
    if pose.height > tallest.height { tallest = pose }
  }

  tallest
}

fn is_in_time(procession: Procession, needed: Pose, steps: Int) -> Bool {
  tallest_on_reaching(procession, steps).height <= needed.height
}

// The distances at which the whole file would pass under a wire that needs this pose, whether or
// not there's a road of that length.
pub fn openings(procession: Procession, needed: Pose) -> List<Int> {
  List.filled_by(common_period, i => i + 1).filter(steps => is_in_time(procession, needed, steps))
}

// The first two distances at which a road brings the file, in time, to a wire that needs this pose.
pub fn distances(from: Procession, needed: Pose) -> List<Int> {
  var found = List<Int>(), files: List<Procession> = [from], steps = 0
  var visits = Map<Situation, List<Int>>()
  while found.size < 2 and not files.is_empty() {
    steps += 1
    files = first_two_visits(one_step_on(files), steps, edit visits)
    is_reached = files.any(file => from.level.tallest_pose(file.square_of(0)) == needed)
    if is_reached and is_in_time(from, needed, steps) { found.push(steps) }
  }

  found
}

fn one_step_on(files: [Procession]) -> List<Procession> {
  var stepped = List<Procession>()
  for file in files {
    for direction in Direction.all {
      if not file.is_open(direction) { continue }
      var next = file
      if next.step(direction) { stepped.push(next) }
    }
  }

  stepped
}

// Whatever follows a third visit to a situation has followed sooner from the other two. So those
// are left out, which is what ends a search that goes round and round.
fn first_two_visits(
  take files: List<Procession>,
  steps: Int,
  edit visits: Map<Situation, List<Int>>,
) -> List<Procession> {
  var kept = List<Procession>()
  for file in take files {
    edit earlier = visits.get_or_insert(situation(file), [])
    if earlier.size < 2 and not earlier.has(steps) {
      earlier.push(steps)
      kept.push(file)
    }
  }

  kept
}
