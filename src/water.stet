// The color of the water, from its slope and the sun.
import shading { Rgb, Vec2, Vec3, exp, smoothstep, sqrt, srgb, vec3 }
import ./scene { Sun }

const shaded_water = srgb(0x0a2c3c)
const level_water = srgb(0x21626f)
const sunlit_water = srgb(0xa4d2d0)
const sunlight = srgb(0xfff3d6)

// Real wakes slope by only a few degrees, which is hard to see from straight above.
const exaggeration = F32(20)

// `toward` is a unit vector that points at the sun, with z up.
pub data Light { toward: Vec3, halfway: Vec3 }

pub fn Light.of(sun: Sun) -> Light {
  (azimuth, elevation) = (sun.azimuth.to_radians(), sun.elevation.to_radians())
  across = elevation.cos()
  toward = vec3(F32(azimuth.sin() * across), F32(azimuth.cos() * across), F32(elevation.sin()))
  Light { toward, halfway: (toward + vec3(0, 0, 1)).normalize_or_zero() }
}

// Mixes as the eye sees it, so that a crest's dark side is as plain as its bright side.
pub fn blend(from: Rgb, to: Rgb, share: F32) -> Rgb {
  root = from.map(sqrt).mix(to.map(sqrt), share)
  root.times(root)
}

pub fn color(slope: Vec2, light: Light) -> Rgb {
  // The steepest slopes are eased, so that faint waves show without the tall ones burning out.
  tilt = slope * (exaggeration / sqrt(1.0 + 5.0 * exaggeration * slope.length()))
  normal = vec3(-tilt.x, -tilt.y, 1).normalize_or_zero()

  // This is 0 for level water, whatever the sun's height.
  facing = normal.dot(light.toward) - light.toward.z
  body = if facing < 0.0 {
    blend(level_water, shaded_water, 1.0 - exp(facing * 3.5))
  } else {
    blend(level_water, sunlit_water, 1.0 - exp(facing * -2.2))
  }

  // Facets that mirror the sun glint. Level water is left out, or a high sun would whiten it all.
  glint = exp((normal.dot(light.halfway) - 1.0) * 90.0) * smoothstep(0.1, 0.4, tilt.length())
  blend(body, sunlight, glint * 0.45)
}
