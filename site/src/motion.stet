// The picture follows a little behind the game, so a quick player never has to wait for it.
import ./art/choreography
import ./rules/dancers { Dancer }
import ./rules/grid { Square }
import ./rules/procession { Procession }

// Speeds are in beats a second.
const walking_speed = 2.8

// After an undo, this trail is longer than the game's, so that the dancers can walk back along it.
var trail: List<Square> = []
var troupe: List<Dancer> = []
var moment = 1.0

pub live placements = choreography.placements(@troupe, @trail, @moment)

pub fn jump_to(procession: Procession) {
  walk.stop()
  @troupe = procession.level.troupe
  @trail = procession.trail
  @moment = F64(procession.beat())
}

pub action walk(procession: Procession) {
  restart if running

  adopt_trail(procession)
  await glide(F64(procession.beat()))
}

// If the new trail branches off from the old one, the picture goes back to the fork.
fn adopt_trail(procession: Procession) {
  for i, square in procession.trail {
    if @trail.get(i) != square {
      @moment = min(@moment, F64(i - procession.level.troupe.size + 1))
      @trail = procession.trail
      return
    }
  }
}

// The further behind the picture is, the faster it catches up.
fn glide(target: F64) {
  if prefers_stillness() { @moment = target }
  var last_frame = await Window.next_frame()
  while @moment != target {
    now = await Window.next_frame()
    reach = max(walking_speed, 4.0 * (target - @moment).abs()) * seconds_between(last_frame, now)
    @moment = target.clamp(@moment - reach, @moment + reach)
    last_frame = now
  }
}

// A hidden tab gets no frames, so a long gap counts as a short one.
fn seconds_between(earlier: F64, later: F64) -> F64 { (later - earlier).clamp(0.0, 100.0) / 1000.0 }

fn prefers_stillness() -> Bool { Window.matches_media("(prefers-reduced-motion: reduce)") }
