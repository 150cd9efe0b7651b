// The prover can't look inside `exp`, so what the veil's formula comes to is tested here.

const sea = Veil { level: 0.2, rate: 0.15 }

test "the veil is nothing at the camera, half its level at ln 2 over its rate, and all of it far away" {
  expect sea.at(0.0) == 0.0
  expect sea.at(4.620981).is_near(0.1, 1e-7)
  expect sea.at(each(F32(200), F32.max_value())) == 0.2
}

test "the veil is within a millionth of its level of the exact one, and never above that level" (
  level: u16,
  rate: u16,
  distance: u16,
) {
  // Distances in kilometers, meters and millimeters.
  unit = each(F32(0.001), 1.0, 1000.0)
  veil = Veil { level: F32(level) / 1000.0, rate: F32(rate) / 30_000.0 / unit }
  z = F32(distance) / 1000.0 * unit
  exact = F64(veil.level) * -(-F64(veil.rate) * F64(z)).expm1()
  expect F64(veil.at(z)).is_near(exact, F64(veil.level) * 1e-6)
  expect veil.at(z) <= veil.level
}

test "a veil that makes no sense adds no light" {
  expect Veil { ..sea, level: each(F32(-0.2), F32.nan()) }.at(3.0) == 0.0
  expect Veil { ..sea, rate: each(F32(-0.15), F32.nan()) }.at(3.0) == 0.0
}
