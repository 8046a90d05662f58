import ../rules/dancers { Dancer }
import ../rules/grades { Grade }
import ../rules/grid { Direction }
import ./dice { Dice }
import ./settings { Setting }

// What's settled about a street before any road is tried. If these were drawn again for each try,
// the choices that are easiest to lay out would crowd out the others.
pub data Brief {
  grade: Grade,
  // Where the street comes among all of them, from the first Gentle one.
  serial: Int,
  setting: Setting,
  columns: Int,
  rows: Int,
  start_side: Direction,
  arch_side: Direction,
  sea_side: Direction,
  dancers: Int,
  // This dancer is somewhere in the file.
  star: Dancer,
  takes_a_sweep: Bool,
}

pub fn Brief.new(grade: Grade, serial: Int, edit dice: Dice) -> Brief {
  // A narrower street wouldn't always have room in its sky for a refusal's sketches.
  (columns, rows) = match grade {
    :gentle => (dice.between(11, 12), dice.between(7, 8))
    :lively => (dice.between(11, 12), dice.between(8, 9))
    :grand => (12, 9)
  }

  sides = dice.shuffled(Direction.all)
  dancers = dice.between(grade.fewest, grade.most)
  star = dice.pick(Dancer.all)
  takes_a_sweep = can_sweep(star) and dancers <= Dancer.all.count(can_sweep) and dice.one_in(2)
  Brief {
    grade,
    serial,
    setting: Setting.all[serial % Setting.all.size],
    columns,
    rows,
    start_side: sides[0],
    arch_side: sides[1],
    sea_side: sides[2],
    dancers,
    star,
    takes_a_sweep,
  }
}

pub fn can_sweep(dancer: Dancer) -> Bool { dancer.cycle().has(:sweep) }
