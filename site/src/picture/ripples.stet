// The waves that a footstep sends through the floor, and what they do to a glass.
import browser
import ../rules/house { House }
import ../rules/square { Square }
import ./brush { Pen, clip_to, ring }
import ./geometry { center, house_bounds }

// A footstep that landed this many seconds ago.
pub data Footfall { square: Square, age: F64 }

pub const ripple_seconds = 1.3

// In the picture's units a second.
const wave_speed = 750.0

pub fn draw_ripples(pen: Pen, house: House, footfalls: [Footfall]) {
  pen.save()
  clip_to(pen, house_bounds(house))
  for footfall in footfalls {
    strength = (1.0 - footfall.age / ripple_seconds).pow(2.0)
    for wave in [0.0, 1.0, 2.0] {
      radius = footfall.age * wave_speed - wave * 38.0
      if radius <= 0.0 { continue }
      color = "rgb(205 228 255 / {strength * (0.55 - wave * 0.17)})"
      ring(pen, center(footfall.square), radius, color, 9.0 - wave * 2.5)
    }
  }

  pen.restore()
}

// How hard a glass is shaking, from 0 to 1, and how many seconds ago the wave reached it.
pub data Shiver { strength: F64 = 0.0, age: F64 = 0.0 }

pub fn shiver(glass: Square, footfalls: [Footfall]) -> Shiver {
  footfalls.map(footfall => shiver_from(glass, footfall)).max_by(it => it.strength) else Shiver {}
}

fn shiver_from(glass: Square, footfall: Footfall) -> Shiver {
  distance = (center(glass) - center(footfall.square)).length()
  age = footfall.age - distance / wave_speed
  if age < 0.0 { return Shiver {} }
  Shiver { strength: max(1.0 - age / 0.6, 0.0) * 300.0 / (distance + 200.0), age }
}
