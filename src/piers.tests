const kadikoy = Pier { name: "Kadıköy", latitude: 40.993, longitude: 29.023 }

// The haversine formula, on a sphere of the earth's mean radius.
fn great_circle(pier: Pier, position: Position) -> F64 {
  (from, to) = (pier.latitude.to_radians(), (F64(position.latitude) / 600_000.0).to_radians())
  across = (F64(position.longitude) / 600_000.0 - pier.longitude).to_radians()
  half_chord_squared =
    ((to - from) / 2.0).sin().powi(2) + from.cos() * to.cos() * (across / 2.0).sin().powi(2)
  2.0 * 6_371_000.0 * half_chord_squared.sqrt().asin()
}

test "a distance is right to a metre, in any direction and out to three kilometres" {
  for north in -16_000..=16_000 by 500 {
    for east in -21_000..=21_000 by 500 {
      position = Position { latitude: 24_595_800 + north, longitude: 17_413_800 + east }
      expect (F64(kadikoy.metres_to(position)) - great_circle(kadikoy, position)).abs() <= 1.0
    }
  }
}

test "a position anywhere on earth that's far off doesn't seem near" (position: Position) {
  if great_circle(kadikoy, position) > 3_000.0 { expect kadikoy.metres_to(position) >= 2_999 }
}

test "piers crowd each other east to west too" {
  expect kadikoy.crowds(Pier { ..kadikoy, longitude: 29.0265 })      // 294 m.
  expect not kadikoy.crowds(Pier { ..kadikoy, longitude: 29.0267 })  // 311 m.
}
