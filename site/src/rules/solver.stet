import ./dancers { common_period }
import ./grid { Direction, Square }
import ./procession { Procession }

// Searches breadth first, and returns the procession as it would be at its earliest arrival.
pub fn solve(from: Procession) -> Procession? {
  var waiting = Deque<Procession>(), seen = Set<Situation>()
  waiting.push_back(from)
  while waiting.pop_front() is some(procession) {
    if procession.has_arrived() { return procession }
    for direction in Direction.all {
      if not procession.is_open(direction) { continue }
      var next = procession
      if next.step(direction) and seen.add(situation(next)) { waiting.push_back(next) }
    }
  }

  none
}

pub type Situation = (List<Square>, Int)

// Two processions have the same future if they're on the same squares, at the same point in every
// dance.
pub fn situation(procession: Procession) -> Situation {
  file = List.filled_by(procession.level.troupe.size, place => procession.square_of(place))
  (file, procession.beat() % common_period)
}

pub type Hint = go(direction: Direction, steps_left: Int) | undo(beats: Int)

// The next step of the quickest way on. If there's no way on, it's how far back the last one was.
pub fn hint(procession: Procession) -> Hint? {
  if solve(procession) is some(finished) {
    direction = try finished.route().get(procession.beat() - 1)
    return :go(direction, finished.beat() - procession.beat())
  }

  var earlier = copy procession
  for beats in 1..procession.beat() {
    earlier.undo()
    if solve(earlier) is not none { return :undo(beats) }
  }

  none
}
