// Places in the log, in millimeters. Seen from the base, x runs right and y runs up from the pith,
// and z is the height above the base.
import vectors

pub type Vec2 = vectors.Vec2<F64>
pub type Vec3 = vectors.Vec3<F64>

pub fn vec2(x: F64, y: F64) -> Vec2 { vectors.vec2(x, y) }

pub fn vec3(x: F64, y: F64, z: F64) -> Vec3 { vectors.vec3(x, y, z) }

// The unit vector that's this many degrees clockwise from the top.
pub fn toward(degrees: F64) -> Vec2 { vec2(degrees.to_radians().sin(), degrees.to_radians().cos()) }

// Eases from 0 to 1 as x goes from `from` to `to`, which may be the smaller of the two.
pub fn ease(from: F64, to: F64, x: F64) -> F64 {
  part = ((x - from) / (to - from)).clamp(0, 1)
  part * part * (3 - 2 * part)
}

pub fn mix(from: F64, to: F64, part: F64) -> F64 { from + (to - from) * part }

// Halton's sequence of places in the unit cube, which fills it evenly wherever it's cut short. A
// grid or a fixed step can line up with a thin, slanting shape, and favor one side of it.
pub fn scattered(index: Size) -> Vec3 {
  vec3(mirrored(index + 1, 2), mirrored(index + 1, 5), mirrored(index + 1, 3))
}

// Writes a number's digits backward, after the point.
fn mirrored(number: Size, radix: Size) -> F64 {
  var rest = number, numerator = 0, denominator = 1
  while rest > 0 {
    numerator = numerator * radix + rest % radix
    denominator *= radix
    rest /= radix
  }

  F64(numerator) / F64(denominator)
}

// Returns the distance at which `is_past` turns true. It has to stay true from some distance on.
pub fn crossing(is_past: fn(F64) -> Bool) -> F64 {
  var near = 0.0, far = 1.0
  while not is_past(far) {
    near = far
    far *= 2
  }

  while far - near > 0.001 {
    middle = (near + far) / 2
    if is_past(middle) { far = middle } else { near = middle }
  }

  far
}

expect crossing(distance => distance * distance > 200).is_near(14.142, 0.002)
expect (toward(90) - vec2(1, 0)).length() < 0.000001
expect ease(4, 2, 5) == 0 and ease(4, 2, 3) == 0.5 and ease(4, 2, 1) == 1
expect mirrored(521, 10) == 0.125
