// The creature is seen from above, facing along the x axis.
import math { pi }
import ./brush { Pen, disc, line, oval, placed, write, xy }
import ./geometry { Point }

pub table Creature | title: Str         | errand: Str                            | hide: Str | shade: Str {
  hippo            | "a hippopotamus"   | "It was looking for a bath"            | "#a08fb5" | "#7d6d93"
  elephant         | "an elephant"      | "It had smelled peanuts"               | "#9aa6b5" | "#76839a"
  stegosaurus      | "a stegosaurus"    | "It's been lost for a very long time"  | "#6fae7c" | "#4f8a60"
  bear             | "a bear"           | "It had heard that there was porridge" | "#a5744b" | "#7f5535"
  tortoise         | "a giant tortoise" | "It set out last spring"               | "#a9b070" | "#858c52"
}

// `swing` is how far its legs are through a stride, from -1 to 1.
pub data Pose { at: Point, turn: F64, swing: F64, is_asleep: Bool }

const ivory = "#f6f0dc"
const sides = [-1.0, 1.0]

// Where it is at this time, in beats. It leaves each point of the route at a whole number, and it
// sleeps on the last.
pub fn pose_at(route: [Point], time: F64) -> Pose {
  require route.size >= 2

  leg = time.floor().to_int_clamped(0, route.size - 2)
  progress = (time - F64(leg)).clamp(0.0, 1.0)
  stride = route[leg + 1] - route[leg]
  faced = if leg == 0 { stride.angle() } else { (route[leg] - route[leg - 1]).angle() }

  // It turns the short way round, during the first half of the step.
  swivel = (stride.angle() - faced).sin().atan2((stride.angle() - faced).cos())
  Pose {
    at: route[leg] + stride * eased(progress),
    turn: faced + swivel * eased(min(progress * 2.0, 1.0)),
    swing: (time * pi).sin() * (if time < F64(route.size - 1) { 1.0 } else { 0.0 }),
    is_asleep: time >= F64(route.size - 1),
  }
}

fn eased(progress: F64) -> F64 { (1.0 - (progress * pi).cos()) / 2.0 }

pub fn draw_creature(pen: Pen, creature: Creature, pose: Pose) {
  placed(
    pen,
    pose.at + xy(5.0, 8.0),
    pose.turn,
    () => oval(pen, xy(2.0, 0.0), 58.0, 41.0, "#00000059"),
  )
  placed(pen, pose.at, pose.turn, () => {
    for side in sides {
      oval(pen, xy(16.0 + 12.0 * side * pose.swing, 31.0 * side), 14.0, 12.0, creature.shade)
      oval(pen, xy(-29.0 - 12.0 * side * pose.swing, 30.0 * side), 14.0, 12.0, creature.shade)
    }

    draw_tail(pen, creature, pose.swing)
    oval(pen, xy(-7.0, 0.0), 44.0, 35.0, creature.shade)
    oval(pen, xy(-6.0, 0.0), 41.0, 31.0, creature.hide)
    draw_back(pen, creature)
    placed(pen, xy(38.0, 0.0), 0.14 * pose.swing, () => draw_head(pen, creature, pose))
  })

  if pose.is_asleep { draw_snores(pen, pose.at) }
}

fn draw_tail(pen: Pen, creature: Creature, swing: F64) {
  placed(pen, xy(-46.0, 0.0), 0.35 * swing, () => {
    match creature {
      :bear => disc(pen, xy(-6.0, 0.0), 8.0, creature.shade)
      :stegosaurus => {
        for side in sides {
          for x in [-30.0, -21.0] {
            line(pen, [xy(x, 0.0), xy(x - 9.0, 15.0 * side)], ivory, 3.5)
          }
        }

        oval(pen, xy(-4.0, 0.0), 36.0, 10.0, creature.shade)
      }
      else => line(pen, [xy(0.0, 0.0), xy(-11.0, 2.0), xy(-16.0, 7.0)], creature.shade, 5.0)
    }
  })
}

fn draw_back(pen: Pen, creature: Creature) {
  match creature {
    :stegosaurus => for plate in 0..7 {
      side = sides[plate % 2]
      oval(pen, xy(-42.0 + F64(plate) * 11.0, 6.0 * side), 11.0, 5.5, "#e8925a", turn: -0.4 * side)
    }
    :tortoise => {
      oval(pen, xy(-7.0, 0.0), 44.0, 36.0, "#5d4630")
      disc(pen, xy(-7.0, 0.0), 12.0, "#a07c48")
      for scute in 0..7 {
        angle = F64(scute) * pi / 3.5
        oval(pen, xy(-7.0 + 28.0 * angle.cos(), 23.0 * angle.sin()), 10.5, 9.5, "#8a693c")
      }
    }
    else => oval(pen, xy(-10.0, -7.0), 26.0, 13.0, "#ffffff1a")
  }
}

fn draw_head(pen: Pen, creature: Creature, pose: Pose) {
  match creature {
    :hippo => draw_hippo_head(pen)
    :elephant => draw_elephant_head(pen, pose.swing)
    :bear => draw_bear_head(pen)
    :stegosaurus | :tortoise => oval(pen, xy(10.0, 0.0), 21.0, 14.0, creature.hide)
  }

  for side in sides {
    eye = xy(10.0, 9.0 * side)
    if pose.is_asleep {
      line(pen, [eye - xy(0.0, 3.5), eye + xy(2.0, 0.0), eye + xy(0.0, 3.5)], "#1a1620", 2.0)
    } else {
      disc(pen, eye, 4.5, ivory)
      disc(pen, eye + xy(1.2, 0.0), 2.6, "#1a1620")
    }
  }
}

fn draw_hippo_head(pen: Pen) {
  for side in sides {
    oval(pen, xy(-6.0, 19.0 * side), 6.0, 8.0, Creature.hippo.shade)
  }

  disc(pen, xy(4.0, 0.0), 21.0, Creature.hippo.shade)
  disc(pen, xy(5.0, 0.0), 19.0, Creature.hippo.hide)
  oval(pen, xy(29.0, 0.0), 15.0, 22.0, "#c1a5c4")
  for side in sides { disc(pen, xy(33.0, 9.0 * side), 3.0, "#5c4c70") }
}

fn draw_elephant_head(pen: Pen, swing: F64) {
  for side in sides {
    oval(pen, xy(-8.0, 28.0 * side), 15.0, 24.0, Creature.elephant.shade, turn: 0.4 * side)
    oval(pen, xy(-7.0, 29.0 * side), 9.0, 17.0, "#c2a9b6", turn: 0.4 * side)
    line(pen, [xy(16.0, 12.0 * side), xy(28.0, 16.0 * side), xy(38.0, 14.0 * side)], ivory, 4.5)
  }

  disc(pen, xy(3.0, 0.0), 22.0, Creature.elephant.shade)
  disc(pen, xy(4.0, 0.0), 20.0, Creature.elephant.hide)
  line(
    pen,
    [xy(18.0, 0.0), xy(38.0, 2.0 * swing), xy(52.0, 9.0 * swing)],
    Creature.elephant.hide,
    11.0,
  )
}

fn draw_bear_head(pen: Pen) {
  for side in sides { disc(pen, xy(-4.0, 19.0 * side), 8.5, Creature.bear.shade) }
  disc(pen, xy(4.0, 0.0), 22.0, Creature.bear.shade)
  disc(pen, xy(5.0, 0.0), 20.0, Creature.bear.hide)
  oval(pen, xy(25.0, 0.0), 11.0, 9.5, "#d9b58a")
  oval(pen, xy(32.0, 0.0), 4.0, 5.5, "#1a1620")
}

fn draw_snores(pen: Pen, at: Point) {
  for puff in [0.0, 1.0, 2.0] {
    place = at + xy(34.0 + puff * 17.0, -40.0 - puff * 17.0)
    write(pen, "z", place, 20.0 + puff * 6.0, ivory, style: "italic bold")
  }
}
