import vectors { vec3 }

test "a vector of any size gives the same unit vector" {
  scale = each(1e-320, 1e-200, 1e-162, 1e-21, 1.0, 1e21, 1e154, 1e307)
  scaled = well_scaled(vec3(3.0, 0.0, -4.0) * scale) else panic("it has a direction")
  expect (unit(scaled) - vec3(0.6, 0.0, -0.8)).length() < 1e-15
}

test "0, and a vector that isn't finite, have no direction" {
  expect well_scaled(vec3(0.0, each(0.0, F64.infinity(), F64.nan()), 0.0)) is none
}
