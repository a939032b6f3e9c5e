// Smooth noise in three dimensions. It depends only on the place, so every cut that passes through
// a place finds the same thing there.
import splitmix
import ./space { ease, mix }

pub type Noise { key: u64 }

// Each `layer` of one seed is unrelated to the others.
pub fn Noise.new(seed: Int, layer: Int) -> Noise {
  Noise { key: splitmix.mix(splitmix.mix(u64.wrap(seed)) +% u64.wrap(layer)) }
}

// Returns a number from -1 to 1. The bumps are about 1 apart, and no slope along an axis is
// above 3.
pub fn Noise.at(self, x: F64, y: F64, z: F64) -> F64 {
  (column, right) = split(x)
  (row, up) = split(y)
  (level, high) = split(z)
  corner = @key +% column *% x_stride +% row *% y_stride +% level *% z_stride
  mix(square(corner, right, up), square(corner +% z_stride, right, up), high)
}

const x_stride: u64 = 0x9e37_79b9_7f4a_7c15
const y_stride: u64 = 0xc2b2_ae3d_27d4_eb4f
const z_stride: u64 = 0x1656_67b1_9e37_79f9

// Returns the cell that a coordinate is in, and the weight of the cell's far side.
fn split(coordinate: F64) -> (u64, F64) {
  cell = coordinate.floor()
  (u64.wrap(cell.to_int_clamped()), ease(0, 1, coordinate - cell))
}

fn square(corner: u64, right: F64, up: F64) -> F64 {
  below = mix(value(corner), value(corner +% x_stride), right)
  above = mix(value(corner +% y_stride), value(corner +% y_stride +% x_stride), right)
  mix(below, above, up)
}

fn value(corner: u64) -> F64 { F64(Int(splitmix.mix(corner) >> 40)) / 8_388_608 - 1 }

test "noise is bounded and has no jumps" (seed: Int, x: i16, y: i16, z: i16) {
  noise = Noise(seed, 0)
  here = noise.at(F64(x) / 8, F64(y) / 8, F64(z) / 8)
  expect -1 <= here <= 1
  expect noise.at(F64(x) / 8 - 0.01, F64(y) / 8 - 0.01, F64(z) / 8 - 0.01).is_near(here, 0.09)
}
