import ./dancers { Beat, Dancer, Pose }
import ./grid { Direction, Square }
import ./level { Level }

// Where a dancer is on some beat, and how they're holding themselves.
pub data Stance { key dancer: Dancer, square: Square, pose: Pose }

// A trail is the starting file from its tail to its leader, and then each square that the leader
// has stepped to. The beat and everyone's stance both come from it, so they can't fall out of step.
pub type Procession { pub readonly level: Frozen<Level>, pub readonly trail: List<Square> }
  claim @trail.size >= @level.troupe.size
  // It set out from the level's starting squares.
  claim @level.start.size == @level.troupe.size
  claim every i in 0..@level.troupe.size { @trail[i] == @level.start[@level.troupe.size - 1 - i] }
  claim every square in @trail { @level.is_street(square) }
  claim every i in 1..@trail.size { @trail[i].distance_to(@trail[i - 1]) == 1 }
  claim every i in 2..@trail.size { @trail[i] != @trail[i - 2] }
  // The leader has never gone on past the arch.
  claim every i in (@level.troupe.size - 1)..(@trail.size - 1) { @trail[i] != @level.arch }
  // Nobody has touched a wire, on this beat or on any before it.
  claim every beat in 1..=(@trail.size - @level.troupe.size + 1) {
    every place in 0..@level.troupe.size {
      is_under_every_wire(@level, stance_on(@level, @trail, beat, place))
    }
  }

// The stance that a trail gives a dancer on one of its beats.
spec fn stance_on(level: Level, trail: [Square], beat: Beat, place: Int) -> Stance {
  dancer = level.troupe[place]
  Stance { dancer, square: trail[level.troupe.size + beat - place - 2], pose: dancer.pose_on(beat) }
}

// Whether a level starts its troupe in single file, in the street and clear of wires.
spec fn has_lawful_start(level: Level) -> Bool {
  start = level.start
  start.size == level.troupe.size and every place, square in start {
    level.is_street(square)
      and level.clears(level.troupe[place].pose_on(1), square)
      and (place < 1 or square.distance_to(start[place - 1]) == 1)
      and (place < 2 or square != start[place - 2])
  }
}

pub fn Procession.line_up(take level: Frozen<Level>) -> Procession? {
  claim (result is not none) == has_lawful_start(level)
  claim if result is some(lined_up) { identical(lined_up.level, level) and lined_up.beat() == 1 }
  claim if result is some(lined_up) {
    every place, square in level.start { lined_up.square_of(place) == square }
  }

  trail = level.start.reversed()
  size = level.troupe.size
  if trail.size != size { return none }
  for i in 0..size {
    if not level.is_street(trail[i]) { return none }
    if i >= 1 and trail[i].distance_to(trail[i - 1]) != 1 { return none }
    if i >= 2 and trail[i] == trail[i - 2] { return none }
    if not level.clears(level.troupe[i].pose_on(1), trail[size - i - 1]) { return none }
  }

  Procession { level, trail }
}

pub fn Procession.beat(self) -> Beat { @trail.size - @level.troupe.size + 1 }

pub fn Procession.leader(self) -> Dancer { @level.troupe[0] }

// The leader's place in the file is zero.
pub fn Procession.square_of(self, place: Int) -> Square { @trail[@trail.size - 1 - place] }

pub fn Procession.stances(self) -> List<Stance> {
  claim result.size == @level.troupe.size
  claim every place, dancer in @level.troupe {
    result[place] == Stance { dancer, square: @square_of(place), pose: dancer.pose_on(@beat()) }
  }

  List.filled_by(@level.troupe.size, place => {
    dancer = @level.troupe[place]
    Stance { dancer, square: @square_of(place), pose: dancer.pose_on(@beat()) }
  })
}

pub fn Procession.has_arrived(self) -> Bool {
  claim result == (@trail.last() == @level.arch)

  @square_of(0) == @level.arch
}

// Until the arch, the leader may go to any street square beside theirs, but the one they came from.
spec fn can_lead_to(procession: Procession, square: Square) -> Bool {
  trail = procession.trail
  (behind, leader) = (trail[trail.size - 2], trail[trail.size - 1])
  leader != procession.level.arch
    and square.distance_to(leader) == 1
    and procession.level.is_street(square)
    and square != behind
}

// Whether there's a step to try in this direction, whatever the wires would say to it.
pub fn Procession.is_open(self, direction: Direction) -> Bool {
  claim result == can_lead_to(self, @square_of(0).toward(direction))

  ahead = @square_of(0).toward(direction)
  not @has_arrived() and @level.is_street(ahead) and ahead != @square_of(1)
}

// The stance that one dancer would have on the next beat, if the leader stepped this way.
pub fn Procession.next_stance(self, direction: Direction, place: Int) -> Stance {
  dancer = @level.troupe[place]
  square = if place == 0 { @square_of(0).toward(direction) } else { @square_of(place - 1) }
  Stance { dancer, square, pose: dancer.pose_on(@beat() + 1) }
}

spec fn is_under_every_wire(level: Level, stance: Stance) -> Bool {
  every wire in level.wires {
    if wire.height_over(stance.square) is some(height) { stance.pose.height < height }
  }
}

// The dancers who wouldn't clear the wires if the leader stepped this way.
pub fn Procession.too_tall(self, direction: Direction) -> List<Stance> {
  claim every place in 0..@level.troupe.size {
    is_under_every_wire(@level, @next_stance(direction, place))
      or result.has(@next_stance(direction, place))
  }

  claim every stance in result { not is_under_every_wire(@level, stance) }
  claim every stance in result {
    any place in 0..@level.troupe.size { stance == @next_stance(direction, place) }
  }

  List
    .filled_by(@level.troupe.size, place => @next_stance(direction, place))
    .filter(stance => not @level.clears(stance.pose, stance.square))
}

// A step is allowed exactly when it's offered and every dancer would clear the wires.
pub spec fn can_step(procession: Procession, direction: Direction) -> Bool {
  procession.is_open(direction) and every place in 0..procession.level.troupe.size {
    is_under_every_wire(procession.level, procession.next_stance(direction, place))
  }
}

// Moves the whole file on by a square and a beat, or returns false.
pub fn Procession.step(edit self, direction: Direction) -> Bool {
  claim result == can_step(old self, direction)
  claim if not result { identical(self, old self) }
  claim identical(@level, old @level)
  claim if result { @beat() == old @beat() + 1 }
  claim if result {
    every place, stance in @stances() { stance == (old self).next_stance(direction, place) }
  }

  claim if result { @trail == old @trail + [old @square_of(0).toward(direction)] }

  if not @is_open(direction) or not @too_tall(direction).is_empty() { return false }
  @trail.push(@square_of(0).toward(direction))
  true
}

// Takes back the last step, if there was one.
pub fn Procession.undo(edit self) {
  claim @beat() == max(1, old @beat() - 1)
  claim identical(@level, old @level) and @trail == (old @trail)[..@trail.size]

  if @beat() > 1 { @trail.truncate(@trail.size - 1) }
}

// Takes back every step.
pub fn Procession.rewind(edit self) {
  claim @beat() == 1 and identical(@level, old @level)

  @trail.truncate(@level.troupe.size)
}

// Whether `after` has come from `before` by the first few steps of a route, and no others.
spec fn has_followed(before: Procession, after: Procession, route: [Direction]) -> Bool {
  walked = before.trail.size
  identical(after.level, before.level)
    and walked <= after.trail.size <= walked + route.size
    and after.trail[..walked] == before.trail
    and every i in walked..after.trail.size {
      after.trail[i] == after.trail[i - 1].toward(route[i - walked])
    }
}

// Takes each step of a route, and stops at the first that's refused.
pub fn Procession.follow(edit self, route: [Direction]) {
  claim has_followed(old self, self, route)
  claim if route.get(@beat() - old @beat()) is some(next) { not can_step(self, next) }

  for taken, direction in route {
    invariant has_followed(old self, self, route) and @trail.size == old @trail.size + taken

    if not @step(direction) { return }
  }
}

// The steps that have been taken so far.
pub fn Procession.route(self) -> List<Direction> {
  claim result.size == @beat() - 1
  claim every i in @level.troupe.size..@trail.size {
    @trail[i] == @trail[i - 1].toward(result[i - @level.troupe.size])
  }

  led = @trail[@level.troupe.size - 1..]
  List.filled_by(
    led.size - 1,
    i => led[i].direction_to(led[i + 1]) else panic("a trail has no gaps"),
  )
}

pub proof fn every_way_on_is_offered(procession: Procession, square: Square) {
  require can_lead_to(procession, square)
  claim procession.square_of(0).direction_to(square) is some(way) and procession.is_open(way)
}

pub proof fn undo_restores_everything(before: Procession, direction: Direction) {
  claim identical(after_step_and_undo(before, direction), before)
}

spec fn after_step_and_undo(before: Procession, direction: Direction) -> Procession {
  var procession = before
  if procession.step(direction) { procession.undo() }
  procession
}

// A game is saved as its route, and opened by following that from the start.
pub proof fn a_route_gives_the_same_procession(opening: Procession, saved: Procession) {
  require opening.beat() == 1 and identical(opening.level, saved.level)
  claim identical(after_following(opening, saved.route()), saved)

  route = saved.route()
  replayed = after_following(opening, route)
  same_steps_same_squares(replayed, saved, route, replayed.trail.size)
  if route.get(replayed.beat() - 1) is some(next) { can_step_again(replayed, saved, next) }
}

proof fn same_steps_same_squares(
  one: Procession,
  other: Procession,
  route: [Direction],
  size: Int,
) {
  require identical(one.level, other.level) and 0 <= size <= min(one.trail.size, other.trail.size)
  require size <= one.level.troupe.size + route.size
  require every i in one.level.troupe.size..size {
    direction = route[i - one.level.troupe.size]
    one.trail[i] == one.trail[i - 1].toward(direction)
      and other.trail[i] == other.trail[i - 1].toward(direction)
  }

  claim every i in 0..size { one.trail[i] == other.trail[i] }

  if size > 0 { same_steps_same_squares(one, other, route, size - 1) }
}

// A step that was taken once is allowed whenever the file comes the same way.
pub proof fn can_step_again(earlier: Procession, later: Procession, direction: Direction) {
  require identical(earlier.level, later.level) and earlier.trail.size < later.trail.size
  require every i, square in earlier.trail { later.trail[i] == square }
  require later.trail[earlier.trail.size] == earlier.square_of(0).toward(direction)
  claim can_step(earlier, direction)

  prove every place in 0..earlier.level.troupe.size {
    earlier.next_stance(direction, place)
      == stance_on(later.level, later.trail, earlier.beat() + 1, place)
  }
}

spec fn after_following(before: Procession, route: [Direction]) -> Procession {
  var procession = before
  procession.follow(route)
  procession
}

pub proof fn dancers_never_share_a_square(procession: Procession, ahead: Int, behind: Int) {
  require 0 <= ahead < behind < procession.level.troupe.size
  claim procession.square_of(ahead) != procession.square_of(behind)
}
