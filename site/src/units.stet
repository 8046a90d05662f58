import ./rules/wires

// No line can break at this space.
pub fn meters(centimeters: Int) -> Text {
  tenths = wires.tenths(centimeters)
  "{tenths / 10}.{tenths % 10}\u{a0}m"
}

expect [360, 325, 297].map(meters) == ["3.6\u{a0}m", "3.3\u{a0}m", "3.0\u{a0}m"]

pub fn steps(count: Int) -> Text { count.with_noun("step", "steps") }
