import ../plates { plates }
import ./grid { Square }

// No plate's count ever names a distance this great.
const horizon = 200

// Moves every file that there could be by hand, a beat at a time, and leaves none out.
pub fn distances_by_every_road(from: Procession, needed: Pose) -> List<Int> {
  (level, troupe) = (from.level, from.level.troupe)
  (lowest, highest) = if needed == :bow { (321, 400) } else { (241, 320) }
  var files = Set.of([from.stances().map(stance => stance.square)]), found = List<Int>()
  for steps in 1..=horizon {
    beat = from.beat() + steps
    var moved = Set<List<Square>>()
    for file in files {
      for direction in Direction.all {
        ahead = file[0].toward(direction)
        if file[0] == level.arch or ahead == file[1] or not level.is_street(ahead) { continue }
        next = [ahead] + file[..file.size - 1]
        clearing = List.filled_by(next.size, i => level.clears(troupe[i].pose_on(beat), next[i]))
        if not clearing.has(false) { _ = moved.add(next) }
      }
    }

    files = moved
    heights = List.filled_by(troupe.size, i => troupe[i].pose_on(beat + i).height)
    if heights.all(height => height < lowest)
        and files.any(file => lowest <= (level.headroom(file[0]) else 0) <= highest) {
      found.push(steps)
    }

    if found.size == 2 { break }
  }

  found
}

test "wherever a player has wandered, the count agrees with trying every road" (
  plate: u8,
  wandering: List<[Direction; 12]>,
) {
  set_time_limit(120s)
  var procession = plates[Int(plate) % plates.size].puzzle.opening
  for stretch in wandering {
    for direction in stretch { _ = procession.step(direction) }
  }

  for needed in [Pose.bow, :sweep] {
    expect distances(procession, needed) == distances_by_every_road(procession, needed)
  }
}

test "on every beat of every solution, the count agrees with trying every road" {
  set_time_limit(120s)
  var procession = plates[each(0..plates.size)].puzzle.solution
  for _ in 0..procession.beat() {
    for needed in [Pose.bow, :sweep] {
      expect distances(procession, needed) == distances_by_every_road(procession, needed)
    }

    procession.undo()
  }
}

test "behind any other leader, the count agrees with trying every road" {
  set_time_limit(120s)
  usual = plates[each(0..plates.size)].puzzle
  for leader, puzzle in usual.by_leader() {
    if leader == usual.opening.leader() { continue }
    var procession = copy puzzle.solution
    for _ in 0..procession.beat() {
      for needed in [Pose.bow, :sweep] {
        expect distances(procession, needed) == distances_by_every_road(procession, needed)
      }

      procession.undo()
    }
  }
}
