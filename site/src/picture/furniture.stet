// Each piece is drawn from above, around the origin. One that covers two squares lies along the x
// axis.
import math { pi, tau }
import ../rules/house { Furniture }
import ./brush { Pen, disc, fill_box, line, oval, placed, rect, ring, xy }
import ./geometry { bounds }

const dark_wood = "#2a1c17"
const wood = "#77543a"
const linen = "#b9bccb"

pub fn draw_furniture(pen: Pen, piece: Furniture) {
  box = bounds(piece.area)
  fill_box(pen, box, "#0a0c1659")
  placed(pen, box.middle(), if box.height > box.width { -pi / 2.0 } else { 0.0 }, () => {
    match piece.kind {
      :table => draw_table(pen)
      :sofa => draw_sofa(pen)
      :bed => draw_bed(pen)
      :bath => draw_bath(pen)
      :stove => draw_stove(pen)
      :shelves => draw_shelves(pen)
      :piano => draw_piano(pen)
      :fern => draw_fern(pen)
    }
  })
}

fn draw_table(pen: Pen) {
  disc(pen, xy(3.0, 4.0), 42.0, "#00000059")
  disc(pen, xy(0.0, 0.0), 42.0, wood)
  ring(pen, xy(0.0, 0.0), 37.0, "#5c3f2b", 2.0)
}

fn draw_sofa(pen: Pen) {
  fill_box(pen, rect(-90.0, -40.0, 180.0, 78.0), "#27504d", radius: 16.0)
  for x in [-70.0, 2.0] {
    fill_box(pen, rect(x, -18.0, 68.0, 58.0), "#376c67", radius: 10.0)
  }

  oval(pen, xy(-52.0, -8.0), 17.0, 11.0, "#a97f52", turn: -0.6)
}

fn draw_bed(pen: Pen) {
  fill_box(pen, rect(-92.0, -41.0, 184.0, 82.0), wood, radius: 6.0)
  fill_box(pen, rect(-84.0, -37.0, 170.0, 74.0), "#8e93a8", radius: 8.0)
  fill_box(pen, rect(-78.0, -27.0, 34.0, 54.0), linen, radius: 11.0)
  fill_box(pen, rect(-34.0, -40.0, 122.0, 80.0), "#44568c", radius: 7.0)
  fill_box(pen, rect(-34.0, -40.0, 20.0, 80.0), "#6677ad", radius: 5.0)
}

fn draw_bath(pen: Pen) {
  fill_box(pen, rect(-90.0, -39.0, 180.0, 78.0), linen, radius: 36.0)
  fill_box(pen, rect(-80.0, -30.0, 160.0, 60.0), "#5b89a6", radius: 30.0)
  line(pen, [xy(-86.0, 0.0), xy(-66.0, 0.0)], "#a97f52", 7.0)
  oval(pen, xy(30.0, 6.0), 11.0, 8.0, "#d4b445")
  disc(pen, xy(39.0, 2.0), 6.0, "#e6c955")
}

fn draw_stove(pen: Pen) {
  fill_box(pen, rect(-39.0, -39.0, 78.0, 78.0), "#7b8190", radius: 7.0)
  for burner in [xy(-18.0, -18.0), xy(18.0, -18.0), xy(-18.0, 18.0), xy(18.0, 18.0)] {
    disc(pen, burner, 14.0, "#20232c")
    ring(pen, burner, 7.0, "#565b69", 2.5)
  }
}

fn draw_shelves(pen: Pen) {
  spines = ["#7d3f43", "#3f6261", "#9a7c4a", "#49578a", "#6b4a6e"]
  fill_box(pen, rect(-92.0, -40.0, 184.0, 78.0), wood, radius: 4.0)
  fill_box(pen, rect(-85.0, -33.0, 170.0, 64.0), dark_wood)
  for book in 0..12 {
    depth = 44.0 + F64(book * 7 % 4) * 5.0
    fill_box(
      pen,
      rect(-83.0 + F64(book) * 14.0, -31.0, 12.0, depth),
      spines[book * 3 % 5],
      radius: 2.0,
    )
  }
}

fn draw_piano(pen: Pen) {
  fill_box(pen, rect(-90.0, -40.0, 180.0, 78.0), "#14131a", radius: 8.0)
  line(pen, [xy(-78.0, -26.0), xy(78.0, -26.0)], "#34323f", 3.0)
  for key in 0..14 {
    x = -77.0 + F64(key) * 11.0
    fill_box(pen, rect(x, 2.0, 10.0, 31.0), linen)
    if key % 7 is not 0 | 3 { fill_box(pen, rect(x - 4.0, 2.0, 7.0, 19.0), "#14131a") }
  }
}

fn draw_fern(pen: Pen) {
  disc(pen, xy(0.0, 0.0), 25.0, "#87503a")
  for frond in 0..9 {
    placed(pen, xy(0.0, 0.0), F64(frond) * tau * 0.382, () => {
      oval(pen, xy(22.0, 0.0), 21.0, 7.5, if frond < 5 { "#2f6343" } else { "#468458" })
    })
  }
}
