// Finds the roads that bring a file to a low wire in time. A Procession is lawful by its type, so
// the claims speak of every Procession that there could be. coverage.stet has their lemmas.
import ./coverage {
  every_road_is_covered, has_added, has_every_chance, has_every_step, has_stepped_on, is_covered,
  is_front, is_step, is_tidy, keeps_every_chance, keeps_stepping_on,
}
import ./dancers { Pose }
import ./forecast { is_in_time }
import ./grid { Direction }
import ./procession { Procession, can_step }
import ./solver { Situation, situation }

// The first two numbers of steps after which the search has been in each situation.
pub type Visits = Map<Situation, List<Int>>

// Whether `later` is `earlier` after exactly this many allowed steps.
pub spec fn is_steps_on(later: Procession, earlier: Procession, steps: Int) -> Bool {
  identical(later.level, earlier.level)
    and steps >= 0
    and later.trail.size == earlier.trail.size + steps
    and every i, square in earlier.trail { later.trail[i] == square }
}

// Whether the leader is on a square with this mark, and everyone will be low enough in their turn.
pub spec fn is_a_chance(file: Procession, needed: Pose) -> Bool {
  file.level.tallest_pose(file.square_of(0)) == needed
    and every place, dancer in file.level.troupe {
      dancer.pose_on(file.beat() + place).height <= needed.height
    }
}

// The first two distances at which a road brings the file, in time, to a wire that needs this pose.
pub fn distances(from: Procession, needed: Pose) -> List<Int> {
  claim result.size <= 2 and if result.size == 2 { result[0] < result[1] }

  // Every distance that's named can be danced.
  claim every steps in result {
    steps >= 1 and any later: Procession {
      is_steps_on(later, from, steps) and is_a_chance(later, needed)
    }
  }

  // One that can be danced is left out only for two nearer ones.
  claim every later: Procession {
    steps = later.trail.size - from.trail.size
    if steps >= 1 and is_steps_on(later, from, steps) and is_a_chance(later, needed) {
      result.has(steps) or (result.size == 2 and result[1] < steps)
    }
  }

  var found = List<Int>(), files: List<Procession> = [from], steps = 0
  var visits = Visits()
  while found.size < 2 and not files.is_empty() {
    invariant steps >= 0 and found.size <= 2 and if found.size == 2 { found[0] < found[1] }
    invariant every distance in found {
      1 <= distance <= steps and any later: Procession {
        is_steps_on(later, from, distance) and is_a_chance(later, needed)
      }
    }

    invariant every file in files { is_steps_on(file, from, steps) }
    invariant is_tidy(visits, steps)
    invariant is_front(files, from, visits, steps)
    invariant has_stepped_on(from, visits, steps)
    invariant has_every_chance(found, from, needed, visits)

    spec before = visits
    spec front = files
    spec named = found
    steps += 1
    next_files = one_step_on(files)
    spec stepped = next_files
    files = first_two_visits(next_files, steps, edit visits)
    is_reached = files.any(file => from.level.tallest_pose(file.square_of(0)) == needed)
    if is_reached and is_in_time(from, needed, steps) { found.push(steps) }

    proof keeps_stepping_on(from, front, stepped, before, visits, files, steps)
    prove every file in files {
      is_a_chance(file, needed)
        == (from.level.tallest_pose(file.square_of(0)) == needed
          and is_in_time(from, needed, steps))
    }

    proof keeps_every_chance(from, needed, named, found, before, visits, files, steps)
  }

  prove every later: Procession {
    distance = later.trail.size - from.trail.size
    if distance >= 1
        and is_steps_on(later, from, distance)
        and (distance <= steps or files.is_empty()) {
      is_covered(visits, situation(later), distance)
    }
  } by {
    every_road_is_covered(from, visits, steps, later, later.trail.size - from.trail.size)
  }

  found
}

fn one_step_on(files: [Procession]) -> List<Procession> {
  claim every next in result {
    any file in files { is_steps_on(next, file, 1) }
  }

  claim has_every_step(files, result)

  var stepped = List<Procession>()
  for done, file in files {
    invariant every next in stepped {
      any other in files { is_steps_on(next, other, 1) }
    }

    invariant has_every_step(files[..done], stepped)

    stepped.append(steps_from(file))
  }

  stepped
}

fn steps_from(file: Procession) -> List<Procession> {
  claim every next in result { is_steps_on(next, file, 1) }
  claim every direction: Direction {
    if can_step(file, direction) {
      any next in result { is_step(next, file, direction) }
    }
  }

  var stepped = List<Procession>()
  for done, direction in Direction.all {
    invariant every next in stepped { is_steps_on(next, file, 1) }
    invariant every way in Direction.all[..done] {
      if can_step(file, way) {
        any next in stepped { is_step(next, file, way) }
      }
    }

    if not file.is_open(direction) { continue }
    var next = file
    if next.step(direction) { stepped.push(next) }
  }

  stepped
}

// Whatever follows a third visit to a situation has followed sooner from the other two. So those
// are left out, which is what ends a search that goes round and round.
fn first_two_visits(
  take files: List<Procession>,
  steps: Int,
  edit visits: Visits,
) -> List<Procession> {
  proved require steps >= 1 and is_tidy(visits, steps - 1)
  claim is_tidy(visits, steps)
  claim every file in result {
    any other in old files { identical(file, other) }
  }

  claim every file in old files { is_covered(visits, situation(file), steps) }
  claim has_added(old visits, visits, result, steps)

  var kept = List<Procession>()
  for done, file in take files {
    invariant is_tidy(visits, steps)
    invariant every one in kept {
      any other in old files { identical(one, other) }
    }

    invariant every other in (old files)[..done] { is_covered(visits, situation(other), steps) }
    invariant has_added(old visits, visits, kept, steps)

    edit earlier = visits.get_or_insert(situation(file), [])
    if earlier.size < 2 and not earlier.has(steps) {
      earlier.push(steps)
      kept.push(file)
    }
  }

  kept
}
