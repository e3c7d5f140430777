// What one disc looks like as it turns about its diagonal axle.
import math { pi }
import ./gif { Color }

// A disc rests in the first pose or the last, and passes through the others.
pub const dark_pose = 0
pub const bright_pose = 13

pub type Pose = u8 where it <= bright_pose

// The colors are one ramp, from the backing through the dark face to the bright one, so that a
// blend of two is just a number between them.
pub const backing: Color = 0
pub const dark_face: Color = 2
pub const bright_face: Color = 14

pub const palette: [[u8; 3]; 16] = [
  [0x08, 0x08, 0x0a],
  [0x16, 0x16, 0x19],
  [0x26, 0x26, 0x2a],
  [0x37, 0x37, 0x2a],
  [0x48, 0x49, 0x2b],
  [0x59, 0x5a, 0x2b],
  [0x6a, 0x6c, 0x2c],
  [0x7b, 0x7d, 0x2c],
  [0x8c, 0x8f, 0x2d],
  [0x9d, 0xa0, 0x2d],
  [0xae, 0xb2, 0x2e],
  [0xbf, 0xc3, 0x2e],
  [0xd0, 0xd5, 0x2f],
  [0xe1, 0xe6, 0x2f],
  [0xf2, 0xf8, 0x30],
  [0x00, 0x00, 0x00],
]

const samples = 6  // Each pixel is the average of this many points each way.

// Returns a square of pixels, row by row.
pub fn sprite(pose: Pose, size: Size) -> List<Color> {
  tilt = (pi * F64(pose) / F64(bright_pose)).cos()
  List.filled_by(size * size, pixel => {
    var total = 0.0
    for point in 0..samples * samples {
      x = (F64(pixel % size) + (F64(point % samples) + 0.5) / F64(samples)) / F64(size) - 0.5
      y = (F64(pixel / size) + (F64(point / samples) + 0.5) / F64(samples)) / F64(size) - 0.5
      total += shade(x, y, tilt, size)
    }

    u8((total / F64(samples * samples)).round().to_int_clamped(backing, bright_face))
  })
}

// The disc's cell runs from -0.5 to 0.5 each way. `tilt` is 1 for the dark face, 0 edge on, and -1
// for the bright face.
fn shade(x: F64, y: F64, tilt: F64, size: Size) -> F64 {
  along = (x - y) / 2.0.sqrt()
  across = (x + y) / 2.0.sqrt() / tilt

  // A cell of one or two pixels has no room for an outline, so the disc fills it.
  radius = if size <= 2 { 0.71 } else { 0.47 }
  if along.hypot(across) > radius { return F64(backing) }

  // A notch in the rim clears the pole of the coil.
  if size >= 8 and along.hypot(across - radius) < 0.13 { return F64(backing) }

  face = if tilt > 0.0 { dark_face } else { bright_face }
  F64(face) * (0.6 + 0.4 * tilt.abs())
}
