import ./rules/grid { Direction, Square }
import ./rules/level { Level, Troupe }
import ./rules/puzzle { Puzzle }
import ./rules/wires { Wire }
import ./scene { Scene }

// One of the twelve that were drawn by hand. Its route is saved under its numeral.
pub data Plate { key numeral: Text, title: Text, note: Text, puzzle: Puzzle }

pub fn Plate.scene(self) -> Scene { Scene { title: @title, note: @note, puzzle: @puzzle } }

fn wire(column: Int, row: Int, direction: Direction, span: Int, sag: Int) -> Wire {
  Wire { from: Square { column, row }, direction, span, sag }
}

// The plates are a constant, so the page can't be built if one of them has no solution.
fn solved(take troupe: Troupe, take wires: List<Wire>, map: Str) -> Puzzle {
  Puzzle.of(Level(map, wires, troupe)) else panic("a plate has no solution")
}

pub const plates: List<Plate> = [
  Plate {
    numeral: "I",
    title: "Beside the Pole",
    note: "These dancers never change their steps for a wire. The first one happens to meet each "
      + "of them as they dip. The second won’t, but it hangs high beside its pole.",
    puzzle: solved(
      [:odile, :kwesi, :marisol],
      [wire(4, 2, :south, 4, 200), wire(4, 2, :east, 6, 225)],
      """
        #T##,#TG#T#
        T,#T#,#...T
        #,#,+,,.,.+
        ,#T#,#s.#.#
        321.......T
        #,#s,,#T##,
        T#,T+,T#,T#
        """,
    ),
  },
  Plate {
    numeral: "II",
    title: "A Turn Around the Fountain",
    note: "Once around takes eight beats. That’s nothing to a dance in four, and everything to "
      + "a dance in three.",
    puzzle: solved([:odile, :kwesi], [wire(7, 1, :south, 4, 200)], """
      #T#T##T,#T#
      T#,...#+,#,
      ##s.o.,,T##
      21........G
      #T#,s#,,##T
      ,#T#,T#+,#,
      """),
  },
  Plate {
    numeral: "III",
    title: "Hummingbird Corner",
    note: "Teo dips on every other beat, so only every other square will do. A little yard is "
      + "room enough to wheel.",
    puzzle: solved([:odile, :teo], [wire(0, 4, :east, 6, 225), wire(5, 2, :east, 5, 220)], """
      #T,#T#,#G#T
      T##,#,T..s#
      #,T#,+,..,+
      T#.......#T
      +,...,+#,#,
      #s#..,T#,T#
      21...s#,T#,
      """),
  },
  Plate {
    numeral: "IV",
    title: "Breadfruit Lane",
    note: "Three against four comes right once in twelve beats. One of these wires can be met "
      + "where it’s high.",
    puzzle: solved([:odile, :kwesi], [wire(3, 0, :south, 5, 220), wire(7, 1, :south, 5, 220)], """
      #T#+...T#,T#
      T....T.+,##T
      #.T#.#....s#
      #....s.,T.#,
      ,1#,......T#
      #2T+.o.,#..G
      T#,#...+,#T,
      """),
  },
  Plate {
    numeral: "V",
    title: "The Sea Fan’s Sweep",
    note: "Marisol stays low for two whole beats, which gives this pair two chances in every "
      + "fifteen.",
    puzzle: solved(
      [:odile, :marisol],
      [wire(4, 0, :south, 6, 225), wire(8, 0, :south, 6, 225)],
      """
        #T#,+#T#+,~~
        T...,...,T~~
        #.#...#.,,T~
        #.T.,.s....G
        ,.....#.,T,~
        #1#s,...,,~~
        T2,#+,T#+~~~
        """,
    ),
  },
  Plate {
    numeral: "VI",
    title: "Slack Wire Street",
    note: "Where a wire hangs this low, a bow isn’t enough. Only a full sweep will pass.",
    puzzle: solved([:marisol, :imani], [wire(1, 4, :east, 8, 290), wire(2, 2, :east, 7, 280)], """
      #...TG#T#,T
      T.#.....s##
      #.+,,.,.,+T
      #........#,
      T+,,.,.,.+#
      ##.......sT
      21.#.o.T.#,
      #T,#.....,#
      """),
  },
  Plate {
    numeral: "VII",
    title: "The Four Bridges",
    note: "The wires follow the canals. Odile bows but never sweeps, so one bridge isn’t for her.",
    puzzle: solved(
      [:odile, :anselm, :imani],
      [wire(3, 0, :south, 7, 280), wire(8, 0, :south, 7, 225)],
      """
        #T#+,#T#+#T#
        ...~....~,#T
        .#.=.#s.=..#
        .T.~....~T.#
        ...=.#.T~#.G
        1#s~.T..=..#
        2,#~...#~,#T
        3#T+,#T,+T,#
        """,
    ),
  },
  Plate {
    numeral: "VIII",
    title: "The Long Bow",
    note: "Imani and Anselm spend more beats low than tall. They can even travel along beneath "
      + "a wire.",
    puzzle: solved([:anselm, :imani], [wire(1, 2, :east, 8, 230), wire(1, 5, :east, 8, 290)], """
      T#,#T##...G
      #T#...s.#T#
      ,+,.,...,+,
      #T#.#.,#T,#
      T#s.....##T
      #+,,..,.,+#
      21..#T..s#,
      #T#....#,T#
      """),
  },
  Plate {
    numeral: "IX",
    title: "Market Morning",
    note: "Two, three and four agree once in twelve beats. The way home may lie away from the "
      + "gate.",
    puzzle: solved(
      [:kwesi, :odile, :teo],
      [wire(1, 5, :east, 8, 230), wire(1, 2, :east, 8, 230)],
      """
        G...#T##T#,T
        #T#.s....,##
        ,+,.,.,,.+T#
        #T#.......s#
        T#,s.ss.s...
        #+,,.,,.,+T.
        321.........
        #T#,#sT#,#T#
        """,
    ),
  },
  Plate {
    numeral: "X",
    title: "Three Lines Low",
    note: "Three slack wires, and three artists of the sweep. Take the crossings one at a time.",
    puzzle: solved(
      [:imani, :anselm, :marisol],
      [wire(3, 0, :south, 7, 280), wire(6, 0, :south, 7, 280), wire(9, 0, :south, 7, 280)],
      """
        #T#+#T+#,+T#
        ...,..,..,#T
        .#....,..,s#
        .T..#.,....#
        .#.....T.,.T
        ...,.s...,.#
        1#T,...#T,.G
        23#+,#+T#+,#
        """,
    ),
  },
  Plate {
    numeral: "XI",
    title: "Two Fountains",
    note: "Three, four and five agree just twice in sixty beats. Count first, and then find a "
      + "road of that length.",
    puzzle: solved([:kwesi, :marisol, :odile], [wire(2, 2, :east, 7, 225)], """
      T#,#TG#T#,#T
      #T#s....,#T#
      ,#+,.,,.,+#,
      #.........s#
      T.o.#T.##.#T
      #...s#.T#...
      ,#T##,....o.
      321....#T...
      """),
  },
  Plate {
    numeral: "XII",
    title: "Last Lap",
    note: "Four dancers, and the last road of Carnival. Take them the long way, and bring "
      + "them home.",
    puzzle: solved(
      [:odile, :imani, :kwesi, :marisol],
      [wire(4, 0, :south, 4, 180), wire(4, 4, :south, 4, 200)],
      """
        G#T#+#.....T
        .s#T,#.#.o.#
        .....T.s...#
        #T#,...#.#T,
        T,##+.#T...#
        #...,.,##T.#
        ,1#...#T,..T
        #2..,.s...#,
        43#T+...#,T#
        """,
    ),
  },
]
