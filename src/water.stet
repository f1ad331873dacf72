// The color of the water, from its slope and the sun.
import shading { Rgb, Vec2, Vec3, exp, smoothstep, sqrt, srgb, vec3 }
import ./scene { Sun }

const shaded_water = srgb(0x0a2c3c)
const level_water = srgb(0x21626f)
const sunlit_water = srgb(0xa4d2d0)
const sunlight = srgb(0xfff3d6)

// Real wakes slope by only a few degrees, which is hard to see from straight above.
const exaggeration = F32(20)

// Light from straight above would shade both sides of a wave alike, and hide the wakes. So shading
// takes the sun to be at most this many degrees up, though glints and shadows use its real height.
const highest_shading = 50.0

// These are unit vectors, with z up. `toward` points at the sun.
pub data Light { toward: Vec3, shading: Vec3, halfway: Vec3 }

fn direction(azimuth: F64, elevation: F64) -> Vec3 {
  (around, up) = (azimuth.to_radians(), elevation.to_radians())
  vec3(F32(around.sin() * up.cos()), F32(around.cos() * up.cos()), F32(up.sin()))
}

pub fn Light.of(sun: Sun) -> Light {
  toward = direction(sun.azimuth, sun.elevation)
  shading = direction(sun.azimuth, min(sun.elevation, highest_shading))
  Light { toward, shading, halfway: (toward + vec3(0, 0, 1)).normalize_or_zero() }
}

// Mixes as the eye sees it, so that a crest's dark side is as plain as its bright side.
pub fn blend(from: Rgb, to: Rgb, share: F32) -> Rgb {
  root = from.map(sqrt).mix(to.map(sqrt), share)
  root.times(root)
}

pub fn color(slope: Vec2, light: Light) -> Rgb {
  // The steepest slopes are eased, so that faint waves show without the tall ones burning out.
  tilt = slope * (exaggeration / sqrt(1.0 + 5.0 * exaggeration * slope.length()))
  normal = vec3(-tilt.x, -tilt.y, 1).normalize_or_zero()

  // This is 0 for level water, whatever the sun's height.
  facing = normal.dot(light.shading) - light.shading.z
  body = if facing < 0.0 {
    blend(level_water, shaded_water, 1.0 - exp(facing * 3.5))
  } else {
    blend(level_water, sunlit_water, 1.0 - exp(facing * -2.2))
  }

  // Facets that mirror the sun glint. Level water is left out, or a high sun would whiten it all.
  glint = exp((normal.dot(light.halfway) - 1.0) * 90.0) * smoothstep(0.1, 0.4, tilt.length())
  blend(body, sunlight, glint * 0.45)
}
