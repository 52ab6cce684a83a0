import ./helpers { plies_of, test_tube }
import ./ply { Angle }

fn on_test_tube(wall: [Ply]) -> Stiffness { of(wall).at(0, mandrel.of(test_tube)) }

fn modulus_of(code: Str) -> F64 { on_test_tube(plies_of(code)).modulus }

test "plies that all run one way have the data sheet's modulus" {
  expect modulus_of("0x3").is_near(130.0, 1e-9) and modulus_of("90").is_near(9.0, 1e-9)
  expect modulus_of("") == 0.0
}

test "one slanted ply agrees with the textbook's formula for an off-axis pull" (angle: Angle) {
  (c, s) = (F64(angle).to_radians().cos(), F64(angle).to_radians().sin())
  compliance = c.powi(4) / 130.0 + (1.0 / 4.5 - 0.6 / 130.0) * (c * s).powi(2) + s.powi(4) / 9.0
  expect modulus_of("{angle}").is_near(1.0 / compliance, 1e-9)
}

test "a quasi-isotropic wall is as stiff whichever way it's turned" {
  expect modulus_of("0/±45/90").is_near(modulus_of("10/70/-50"), 1e-9)
}

test "plies count by their thickness" {
  // (130 × 0.125 + 230 × 0.1) / 0.225 is 174.4, and an even share would give 180.
  expect modulus_of("0/HM 0").is_near(174.444, 0.001)
}

// A wall of 1 mm on a 30 mm bore has an area of 97.389 mm², and a second moment of 11,711 mm⁴.
test "the tube's stiffness comes from its section" {
  found = on_test_tube(plies_of("0x8"))
  expect found.stretching.is_near(130.0 * 97.389, 0.1)
  expect found.bending.is_near(130.0 * 11.711, 0.1)
  expect found.twisting.is_near(4.5 * 2.0 * 11.711, 0.1)
}

test "any material that can be entered gives a stiffness" (material: Material, angle: Angle) {
  found = on_test_tube([Ply { ..plies_of("0")[0], material, angle }])
  expect found.modulus.is_finite() and found.modulus > 0.0 and found.twisting > 0.0
}
