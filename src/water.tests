import shading { vec2 }

fn brightness(east: F32, north: F32, azimuth: F64, elevation: F64) -> F32 {
  color(vec2(east, north), Light.of(Sun { azimuth, elevation })).g
}

test "a slope that faces the sun is brighter than level water, and one that faces away is darker" {
  // Water that rises toward the south faces north.
  (azimuth, east, north) = each((0.0, 0, -1), (90.0, -1, 0), (180.0, 0, 1), (270.0, 1, 0))
  elevation = each(1.0, 35.0, 70.0, 90.0)
  steepness = F32(each(0.002, 0.05))
  (toward_east, toward_north) = (F32(east) * steepness, F32(north) * steepness)
  expect brightness(toward_east, toward_north, azimuth, elevation) > level_water.g
  expect brightness(-toward_east, -toward_north, azimuth, elevation) < level_water.g
}

test "level water has one color under any sun" (sun: Sun) {
  expect brightness(0.0, 0.0, sun.azimuth, sun.elevation).is_near(level_water.g, 1e-5)
}
