// How figures are written.

pub fn speed(centimeters_a_second: Int) -> Text {
  "{(F64(centimeters_a_second) / 100.0).to_fixed(1)} m/s"
}

expect speed(347) == "3.5 m/s"
