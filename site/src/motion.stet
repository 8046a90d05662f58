// The picture follows a little behind the game, so a quick player never has to wait for it.
import ./art/choreography
import ./band
import ./rules/dancers { Beat, Dancer }
import ./rules/grid { Square }
import ./rules/procession { Procession }

// Speeds are in beats a second.
const walking_speed = 2.8
const parade_speed = 2.2

// The dancers fade out at the arch for this long, and then fade in at the start.
const interval = 700ms

// After an undo, this trail is longer than the game's, so that the dancers can walk back along it.
var trail: List<Square> = []
var troupe: List<Dancer> = []
var moment = 1.0
pub var is_offstage = false

pub live placements = choreography.placements(@troupe, @trail, @moment)

// The beat that the parade has reached, while there is one.
pub live parade_beat = if parade.running {
  Beat.of(@moment.round().to_int_clamped(1, @trail.size + 1))
} else {
  none
}

pub fn jump_to(procession: Procession) {
  walk.stop()
  end_parade()
  @troupe = procession.level.troupe
  @trail = procession.trail
  @moment = F64(resting_beat(procession))
}

// Once the leader has arrived, the picture rests only when the last dancer has left the street.
fn resting_beat(procession: Procession) -> Beat {
  procession.beat() + if procession.has_arrived() { procession.level.troupe.size } else { 0 }
}

pub action walk(procession: Procession) {
  restart if running

  end_parade()
  adopt_trail(procession)
  if prefers_stillness() {
    if procession.beat() > latest_beat() { band.play(@troupe, procession.beat()) }
    @moment = F64(resting_beat(procession))
    return
  }

  await move_to(F64(procession.beat()), walking_speed, hurry: 4.0)
  if procession.has_arrived() { parade(resting_beat(procession), interval) }
}

pub fn replay(procession: Procession) {
  jump_to(procession)
  parade(resting_beat(procession), 0s)
}

// Dances the whole route, and on through the arch, at one even pace.
action parade(last_beat: Beat, delay: Duration) {
  restart if running

  if delay > 0s {
    @is_offstage = true
    await sleep(delay)
    @is_offstage = false
  }

  @moment = 1.0
  await move_to(F64(last_beat), parade_speed)
}

fn end_parade() {
  parade.stop()
  @is_offstage = false
}

// If the new trail branches off from the old one, the picture goes back to the fork.
fn adopt_trail(procession: Procession) {
  for i, square in procession.trail {
    if @trail.get(i) != square {
      @moment = min(@moment, F64(i - procession.level.troupe.size + 1))
      @trail = procession.trail
      return
    }
  }
}

// With some `hurry`, the further behind the picture is, the faster it catches up.
fn move_to(target: F64, speed: F64, hurry: F64 = 0.0) {
  var last_frame = await Window.next_frame()
  while @moment != target {
    now = await Window.next_frame()
    reach = max(speed, hurry * (target - @moment).abs()) * seconds_between(last_frame, now)
    last_beat = latest_beat()
    @moment = target.clamp(@moment - reach, @moment + reach)
    if latest_beat() > last_beat {
      band.play(@placements.map(shown => shown.dancer), latest_beat())
    }

    last_frame = now
  }
}

fn latest_beat() -> Beat { @moment.floor().to_int_clamped(1, @trail.size + 1) }

// A hidden tab gets no frames, so a long gap counts as a short one.
fn seconds_between(earlier: F64, later: F64) -> F64 { (later - earlier).clamp(0.0, 100.0) / 1000.0 }

fn prefers_stillness() -> Bool { Window.matches_media("(prefers-reduced-motion: reduce)") }
