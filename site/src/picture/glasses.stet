import ./brush { Pen, disc, ring, write, xy }
import ./geometry { Point }
import ./ripples { Shiver }

// What tells one glass from another. Its initial does that for people who can't see the colors.
pub table Tint | title: Str | color: Literal {
  blue         | "Blue"     | "#6cc4ff"
  pink         | "Pink"     | "#ff8fbf"
  green        | "Green"    | "#7fe0a3"
  violet       | "Violet"   | "#c3a6ff"
}

pub fn Tint.initial(self) -> Str { @title[..1] }

pub fn draw_glass(pen: Pen, table: Point, tint: Tint, shiver: Shiver) {
  at = table + xy((shiver.age * 70.0).sin(), (shiver.age * 53.0).sin()) * (4.5 * shiver.strength)
  disc(pen, at + xy(2.0, 3.0), 28.0, "#00000059")
  disc(pen, at, 27.0, tint.color)
  ring(pen, at, 22.0, "#10142640", 2.0)
  for wave in [0.0, 9.0, 18.0] {
    radius = (shiver.age * 60.0 + wave) % 27.0
    ring(pen, at, radius, "rgb(255 255 255 / {min(shiver.strength * 2.0, 1.0)})", 3.0)
  }

  ring(pen, at, 27.0, "#ffffffcc", 3.0)
  ring(pen, at, 29.0 + shiver.age * 45.0, "rgb(255 255 255 / {shiver.strength})", 3.0)
  write(pen, tint.initial(), at, 24.0, "#101426")
}
