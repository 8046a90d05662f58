// Heights are given to the nearest tenth of a meter.
pub fn meters(centimeters: Int) -> Text {
  tenths = (centimeters + 5) / 10
  "{tenths / 10}.{tenths % 10} m"
}

expect meters(360) == "3.6 m" and meters(325) == "3.3 m" and meters(297) == "3.0 m"
