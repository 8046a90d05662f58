import math { pi }
import ../rules/dancers { Pose }
import ./projection { Point, mix, point }

// A leg runs from the hip to the knee, and on down the stilt to its tip.
pub data Leg { knee: Point, tip: Point }

// The joints of a dancer who faces right, measured from the road. Angles are in degrees, and
// `spread` is how far the wings are open, from zero to one.
pub data Posture {
  hip: Point,
  front_leg: Leg,
  back_leg: Leg,
  lean: F64,
  front_arm: F64,
  back_arm: F64,
  spread: F64,
}

// Each posture is drawn as high as its pose is said to be.
pub fn Posture.of(pose: Pose) -> Posture {
  match pose {
    :tall => Posture {
      hip: point(0, -58),
      front_leg: Leg { knee: point(6, -44), tip: point(8, 0) },
      back_leg: Leg { knee: point(-3, -44), tip: point(-9, 0) },
      lean: 0,
      front_arm: 0,
      back_arm: 0,
      spread: 1,
    }
    :bow => Posture {
      hip: point(-7, -52),
      front_leg: Leg { knee: point(1, -41), tip: point(20, 0) },
      back_leg: Leg { knee: point(-4, -40), tip: point(-19, 0) },
      lean: 63,
      front_arm: 68,
      back_arm: -4,
      spread: 0.7,
    }
    :sweep => Posture {
      hip: point(-5, -37),
      front_leg: Leg { knee: point(9, -39), tip: point(28, 0) },
      back_leg: Leg { knee: point(-11, -28), tip: point(-38, 0) },
      lean: 74,
      front_arm: 42,
      back_arm: -10,
      spread: 0.65,
    }
  }
}

fn Leg.mixed(self, other: Leg, share: F64) -> Leg {
  Leg { knee: @knee.mixed(other.knee, share), tip: @tip.mixed(other.tip, share) }
}

pub fn Posture.mixed(self, other: Posture, share: F64) -> Posture {
  Posture {
    hip: @hip.mixed(other.hip, share),
    front_leg: @front_leg.mixed(other.front_leg, share),
    back_leg: @back_leg.mixed(other.back_leg, share),
    lean: mix(@lean, other.lean, share),
    front_arm: mix(@front_arm, other.front_arm, share),
    back_arm: mix(@back_arm, other.back_arm, share),
    spread: mix(@spread, other.spread, share),
  }
}

pub fn Posture.shoulders(self) -> Point {
  radians = @lean * pi / 180.0
  point(@hip.x + 16.0 * radians.sin(), @hip.y - 16.0 * radians.cos())
}

// Lifts the front stilt and draws the back one after it, most of all halfway through a step.
pub fn Posture.striding(self, share: F64) -> Posture {
  lift = (share * pi).sin()
  var posture = self
  posture.front_leg.knee.x += 5.0 * lift
  posture.front_leg.knee.y -= 6.0 * lift
  posture.front_leg.tip.y -= 7.0 * lift
  posture.back_leg.tip.x += 7.0 * lift
  posture
}
