// A pose's height is in centimeters, from the road to the tip of the costume.
pub table Pose | height: Int {
  tall         | 400
  bow          | 320
  sweep        | 240
}

pub type Dancer = odile | kwesi | marisol | teo | imani | anselm

// Beats are counted as a band counts them, from one.
pub type Beat = Int where it >= 1

// Every dance is back at its beginning after this many beats.
pub const common_period = 60

// The poses that a dancer repeats, one to a beat.
pub fn Dancer.cycle(self) -> List<Pose> {
  match self {
    :odile => [:tall, :tall, :bow]
    :kwesi => [:tall, :tall, :tall, :bow]
    :marisol => [:tall, :tall, :tall, :sweep, :sweep]
    :teo => [:tall, :bow]
    :imani => [:tall, :bow, :sweep, :bow]
    :anselm => [:tall, :tall, :bow, :sweep, :sweep, :bow]
  }
}

// Where a beat falls in the dancer's cycle, from zero.
pub fn Dancer.phase_on(self, beat: Beat) -> Int { (beat - 1) % @cycle().size }

// A pose depends on the beat alone, so nothing in the street can change it.
pub fn Dancer.pose_on(self, beat: Beat) -> Pose { @cycle()[@phase_on(beat)] }

pub proof fn dances_are_as_described(beat: Beat) {
  claim Dancer.odile.pose_on(beat) == if beat % 3 == 0 { Pose.bow } else { Pose.tall }
  claim Dancer.kwesi.pose_on(beat) == if beat % 4 == 0 { Pose.bow } else { Pose.tall }
  claim Dancer.marisol.pose_on(beat) == if beat % 5 is 4 | 0 { Pose.sweep } else { Pose.tall }
  claim Dancer.teo.pose_on(beat) == if beat % 2 == 0 { Pose.bow } else { Pose.tall }
  claim Dancer.imani.pose_on(beat) == match beat % 4 {
    1 => Pose.tall
    3 => Pose.sweep
    else => Pose.bow
  }

  claim Dancer.anselm.pose_on(beat) == match beat % 6 {
    1 | 2 => Pose.tall
    4 | 5 => Pose.sweep
    else => Pose.bow
  }
}

expect Dancer.all.all(dancer => common_period % dancer.cycle().size == 0)
