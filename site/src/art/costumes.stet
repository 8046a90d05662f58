import ../rules/dancers { Dancer }

// A wing is a path that reaches to the right from the shoulders, and a crest is one that rises from
// the middle of the head. Their colors are in style.css.
pub data Costume { wing: Text, markings: Text, ribs: Text, crest: Text }

pub fn Costume.of(dancer: Dancer) -> Costume {
  match dancer {
    :odile => Costume {
      wing: "M0 -1Q16 -6 32 -20q0 7 -4 11l4 -1q-1 6 -7 9l4 1q-3 5 -9 6l3 3q-5 3 -10 1l0 4q-8 1 -13 -4z",
      markings: "M32 -20q0 7 -4 11l4 -1q-1 6 -7 9q2 -6 0 -13z",
      ribs: "M4 2L28 -9M4 3L25 -1M4 4L20 6M3 5L13 10",
      crest: "M-4 -1q-7 -3 -9 -9q5 0 7 3q-3 -4 -2 -8q5 2 7 8q-1 -9 4 -9q2 0 3 2q6 0 9 6q-5 -4 -10 -3q-3 2 -1 9z",
    }
    :kwesi => Costume {
      wing: "M0 0Q10 -22 30 -22q3 14 -9 23q8 5 3 14q-3 3 -6 3l-1 6l-3 -6Q4 16 0 6z",
      markings: "M3 0Q11 -17 26 -18q0 12 -11 19q8 5 4 12Q8 14 3 4z",
      ribs: "M3 1L22 -17M3 1L24 -9M3 2L20 7M3 2L14 12",
      crest: "M-4.5 -1l-1 -6l3 2q0 -6 -4 -8a1.6 1.6 0 1 1 1 -1q4 2 5.5 7q1.5 -5 5.5 -7a1.6 1.6 0 1 1 1 1q-4 2 -4 8l3 -2l-1 6z",
    }
    :marisol => Costume {
      wing: "M0 4L9 -20q6 -4 9 2q7 -1 7 6q7 2 4 9q5 5 -1 9q2 7 -5 8q-2 6 -8 3z",
      markings: "M0 4L6 -11q5 -2 6 2q5 0 5 5q4 3 1 7q1 5 -4 5q-1 4 -5 4z",
      ribs: "M0 4L18 -18M0 4L25 -12M0 4L29 -3M0 4L28 6M0 4L23 14",
      crest: "M-4 -2l-5 -7q0 -4 4 -3q1 -4 5 -4t5 4q4 -1 4 3l-5 7z",
    }
    :teo => Costume {
      wing: "M0 0Q12 -18 29 -23q-2 8 -10 15l13 -3q-5 8 -16 11l11 2q-8 5 -19 3q6 10 7 24Q5 20 0 8z",
      markings: "M0 0Q7 -10 15 -15q1 8 -1 13q-2 5 -6 7q3 6 3 10Q4 12 0 8z",
      ribs: "M2 1L26 -20M2 2L28 -9M2 3L23 2M3 7L13 25",
      crest: "M-4 0q-6 -3 -7 -9l5 2q-3 -4 -2 -9q8 4 11 11l13 -1l-12 4z",
    }
    :imani => Costume {
      wing: "M0 -1Q10 -3 14 -12t14 -5q5 4 1 8q-2 -4 -6 -1q9 8 3 20q-4 -3 -6 4q-5 -3 -8 4q-5 -3 -12 0z",
      markings: "M0 6Q14 8 25 -6q4 7 1 16q-4 -3 -6 4q-5 -3 -8 4q-5 -3 -12 0z",
      ribs: "M3 2Q15 0 18 -10t8 -4M3 11Q18 11 26 1",
      crest: "M-5 -16a7.5 7.5 0 1 0 10 0a5.6 5.6 0 1 1 -10 0z",
    }
    :anselm => Costume {
      wing: "M0 2Q4 -16 19 -21q4 8 -3 14q8 -6 16 -3q-2 9 -12 11q8 1 10 7q-8 4 -16 0q4 5 3 12Q4 16 0 4z",
      markings: "M0 3L12 -12l-2 10l12 -3l-9 7l8 4l-12 0l2 8z",
      ribs: "M0 3L17 -18M0 3L29 -8M0 3L27 7M0 3L15 17",
      crest: "M-4 -2q-7 -2 -8 -8q5 -1 8 3q-2 -6 4 -9q6 3 4 9q3 -4 8 -3q-1 6 -8 8z",
    }
  }
}
