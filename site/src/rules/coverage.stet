// Shows that the search in roads.stet misses no road, though it drops files. None of this runs.
import ./dancers { Beat, Dancer, Pose, common_period }
import ./grid { Direction, Square }
import ./procession { Procession, can_step, can_step_again }
import ./roads { Visits, is_a_chance, is_steps_on }
import ./solver { Situation, situation }

pub spec fn is_step(next: Procession, file: Procession, direction: Direction) -> Bool {
  is_steps_on(next, file, 1) and next.square_of(0) == file.square_of(0).toward(direction)
}

pub spec fn has_every_step(front: [Procession], stepped: [Procession]) -> Bool {
  every file in front {
    every direction: Direction {
      if can_step(file, direction) {
        any next in stepped { is_step(next, file, direction) }
      }
    }
  }
}

spec fn was_visited(visits: Visits, state: Situation, steps: Int) -> Bool {
  visits.get(state) is some(earlier) and earlier.has(steps)
}

// The search was there after this many steps, or has been there twice after fewer.
pub spec fn is_covered(visits: Visits, state: Situation, steps: Int) -> Bool {
  visits.get(state) is some(earlier)
    and (earlier.has(steps) or (earlier.size == 2 and earlier[1] < steps))
}

// Each situation has at most two visits, in order, and none is later than this.
pub spec fn is_tidy(visits: Visits, steps: Int) -> Bool {
  every _, earlier in visits {
    earlier.size <= 2
      and (every visit in earlier { 1 <= visit <= steps })
      and if earlier.size == 2 { earlier[0] < earlier[1] }
  }
}

// What was covered still is, and the only new visits are those of these files.
pub spec fn has_added(before: Visits, after: Visits, files: [Procession], steps: Int) -> Bool {
  every state: Situation {
    every visit: Int {
      (if is_covered(before, state, visit) { is_covered(after, state, visit) })
        and if was_visited(after, state, visit) {
          was_visited(before, state, visit)
            or (visit == steps and any file in files { situation(file) == state })
        }
    }
  }
}

// Every visit on the latest step has a file to go on from it.
pub spec fn is_front(files: [Procession], from: Procession, visits: Visits, steps: Int) -> Bool {
  (if steps == 0 { files.size == 1 and identical(files[0], from) }) and every state: Situation {
    if was_visited(visits, state, steps) {
      any file in files { situation(file) == state }
    }
  }
}

// Every step on from the start, or from an earlier visit, is covered.
pub spec fn has_stepped_on(from: Procession, visits: Visits, steps: Int) -> Bool {
  every file: Procession {
    every next: Procession {
      every visit in 0..steps {
        if identical(file.level, from.level)
            and is_steps_on(next, file, 1)
            and (if visit == 0 {
              identical(file, from)
            } else {
              was_visited(visits, situation(file), visit)
            }) {
          is_covered(visits, situation(next), visit + 1)
        }
      }
    }
  }
}

// Every visit that's a chance to pass has been named.
pub spec fn has_every_chance(found: [Int], from: Procession, needed: Pose, visits: Visits) -> Bool {
  every file: Procession {
    every visit: Int {
      if identical(file.level, from.level)
          and is_a_chance(file, needed)
          and was_visited(visits, situation(file), visit) {
        found.has(visit)
      }
    }
  }
}

// The search follows only one of two files that are alike, which the next three lemmas excuse.
spec fn are_alike(one: Procession, other: Procession) -> Bool {
  identical(one.level, other.level) and situation(one) == situation(other)
}

proof fn dances_repeat(dancer: Dancer, one: Beat, other: Beat) {
  require one % common_period == other % common_period
  claim dancer.pose_on(one) == dancer.pose_on(other)
}

proof fn alike_have_the_same_chance(one: Procession, other: Procession, needed: Pose) {
  claim if are_alike(one, other) { is_a_chance(one, needed) == is_a_chance(other, needed) }

  if not are_alike(one, other) { return }
  prove every place, dancer in one.level.troupe {
    dancer.pose_on(one.beat() + place) == dancer.pose_on(other.beat() + place)
  }
}

proof fn alike_step_alike(
  file: Procession,
  twin: Procession,
  next: Procession,
  direction: Direction,
) {
  require are_alike(file, twin) and is_step(next, file, direction)
  claim can_step(twin, direction)
  claim every other: Procession {
    if is_step(other, twin, direction) { are_alike(other, next) }
  }

  can_step_again(file, next, direction)
  prove every place, dancer in file.level.troupe {
    file.next_stance(direction, place) == twin.next_stance(direction, place)
  } by {
    dances_repeat(dancer, file.beat() + 1, twin.beat() + 1)
  }
}

spec fn heading(from: Square, to: Square) -> Direction {
  if to.column != from.column {
    return if to.column > from.column { :east } else { :west }
  }

  if to.row > from.row { :south } else { :north }
}

proof fn has_a_twin_step(
  front: [Procession],
  stepped: [Procession],
  file: Procession,
  next: Procession,
) {
  require has_every_step(front, stepped)
  claim if is_steps_on(next, file, 1) and any twin in front { are_alike(file, twin) } {
    any other in stepped { are_alike(other, next) }
  }

  if not is_steps_on(next, file, 1) { return }
  twin = front.first_where(other => are_alike(file, other)) else return
  direction = heading(file.square_of(0), next.square_of(0))
  prove is_step(next, file, direction)
  alike_step_alike(file, twin, next, direction)
  prove any other in stepped { is_step(other, twin, direction) }
}

pub proof fn keeps_stepping_on(
  from: Procession,
  front: [Procession],
  stepped: [Procession],
  before: Visits,
  after: Visits,
  kept: [Procession],
  steps: Int,
) {
  require steps >= 1 and has_every_step(front, stepped)
  require every file in front { identical(file.level, from.level) }
  require is_front(front, from, before, steps - 1) and has_stepped_on(from, before, steps - 1)
  require has_added(before, after, kept, steps)
  require every file in stepped { is_covered(after, situation(file), steps) }
  claim has_stepped_on(from, after, steps)

  prove every file: Procession {
    every next: Procession {
      if is_steps_on(next, file, 1) and any twin in front { are_alike(file, twin) } {
        is_covered(after, situation(next), steps)
      }
    }
  } by {
    has_a_twin_step(front, stepped, file, next)
  }
}

pub proof fn keeps_every_chance(
  from: Procession,
  needed: Pose,
  named: [Int],
  found: [Int],
  before: Visits,
  after: Visits,
  kept: [Procession],
  steps: Int,
) {
  require has_every_chance(named, from, needed, before) and has_added(before, after, kept, steps)
  require every distance in named { found.has(distance) }
  require every file in kept {
    identical(file.level, from.level) and if is_a_chance(file, needed) { found.has(steps) }
  }

  claim has_every_chance(found, from, needed, after)

  prove every file: Procession {
    every twin in kept {
      if are_alike(file, twin) { is_a_chance(file, needed) == is_a_chance(twin, needed) }
    }
  } by {
    alike_have_the_same_chance(file, twin, needed)
  }
}

spec fn one_step_back(later: Procession) -> Procession {
  var earlier = later
  earlier.undo()
  earlier
}

// A road is covered if the search went that far, or ran out of files on the way.
pub proof fn every_road_is_covered(
  from: Procession,
  visits: Visits,
  steps: Int,
  later: Procession,
  distance: Int,
) {
  require is_tidy(visits, steps) and has_stepped_on(from, visits, steps)
  require distance >= 1 and is_steps_on(later, from, distance)
  require distance <= steps
    or (steps >= 1 and every state: Situation { not was_visited(visits, state, steps) })
  claim is_covered(visits, situation(later), distance)
  decreases distance

  earlier = one_step_back(later)
  if distance == 1 { return }

  every_road_is_covered(from, visits, steps, earlier, distance - 1)
  prove every visit in visits.get(situation(earlier)) else [] {
    if visit < distance { is_covered(visits, situation(later), visit + 1) }
  }
}
