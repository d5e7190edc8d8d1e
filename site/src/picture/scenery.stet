// Draws what never moves: the mall, the street, the asphalt and the lampposts.
import browser
import ../rules/lot { Ground }
import ./camera { middle_of }
import ./pen { Pen, box, disc, glow, label, placed, stroke }

// The grass and the street run this many squares each way, which is past the edge of any window.
const far = 40.0

pub fn draw_surroundings(pen: Pen, ground: Ground) {
  (width, height) = (F64(ground.width), F64(ground.height))
  box(pen, "#12262b", -far, -far, 2.0 * far, 2.0 * far)
  draw_street(pen, height + 0.14)
  draw_trees(pen, width, height)
  box(pen, "#565a7c", -0.18, -0.6, width + 0.36, height + 0.78, radius: 0.1)
  draw_mall(pen, width)
  draw_asphalt(pen, ground)
  draw_fence(pen, ground)
}

fn draw_street(pen: Pen, top: F64) {
  box(pen, "#3a3e5b", -far, top - 0.12, 2.0 * far, 1.84)
  box(pen, "#191b2d", -far, top, 2.0 * far, 1.6)
  for x in -15..25 { box(pen, "#8d7c45", F64(x), top + 0.85, 0.5, 0.04) }
}

fn draw_trees(pen: Pen, width: F64, height: F64) {
  for i in 0..36 {
    // This scatters the trees, and does so alike in every frame.
    y = -0.6 + F64(i * 8 % 21) / 21.0 * (height + 0.1)
    gap = 0.85 + F64(i) * 0.11
    x = if i % 2 == 0 { -gap } else { width + gap }
    radius = 0.34 + 0.07 * F64(i % 3)
    disc(pen, "#0c1a20", x + 0.1, y + 0.14, radius)
    disc(pen, "#1b4440", x, y, radius)
    disc(pen, "#24564b", x - 0.09, y - 0.1, radius * 0.62)
    disc(pen, "#21504a", x + 0.17, y + 0.08, radius * 0.4)
  }
}

fn draw_mall(pen: Pen, width: F64) {
  box(pen, "#1e1a3a", -0.5, -far, width + 1.0, far - 1.5)
  for i in 0..4 {
    x = width * (0.1 + 0.8 * F64(i) / 3.0)
    box(pen, "#302b55", x - 0.35, -2.7, 0.7, 0.55, radius: 0.06)
    disc(pen, "#17142d", x, -2.425, 0.19)
  }

  box(pen, "#3b2f66", -0.5, -1.65, width + 1.0, 1.2)
  box(pen, "#594a92", -0.56, -1.72, width + 1.12, 0.12, radius: 0.04)
  shop_width = (width - 2.0) / 4.0
  draw_shop(pen, "SHOES", "#ff8a7a", -0.35, shop_width)
  draw_shop(pen, "CINEMA", "#74c7ff", -0.35 + shop_width, shop_width)
  draw_shop(pen, "PRETZELS", "#ffc45e", width + 0.35 - 2.0 * shop_width, shop_width)
  draw_shop(pen, "TOYS", "#c9a0ff", width + 0.35 - shop_width, shop_width)
  placed(pen, width / 2.0, 0.0, () => draw_entrance(pen))
}

fn draw_shop(pen: Pen, name: Str, color: Str, left: F64, width: F64) {
  label(pen, color, name, left + width / 2.0, -1.33, 0.18)
  box(pen, "#f3d9a0", left + 0.16, -0.95, width - 0.32, 0.42)
  box(pen, "#3b2f66", left + width / 2.0 - 0.02, -0.95, 0.04, 0.42)
  stripe = (width - 0.2) / 7.0
  for i in 0..7 {
    cloth = if i % 2 == 0 { color } else { "#fff6e6" }
    box(pen, cloth, left + 0.1 + F64(i) * stripe, -1.12, stripe, 0.26, radius: 0.04)
  }
}

fn draw_entrance(pen: Pen) {
  box(pen, "#ff7ad1", -1.28, -1.82, 2.56, 0.66, radius: 0.18)
  box(pen, "#24163f", -1.24, -1.78, 2.48, 0.58, radius: 0.15)
  glow(pen, "255 110 210", 0.3, 0.0, -1.5, 1.5)
  label(pen, "#ffe3f6", "GALAXY MALL", 0.0, -1.49, 0.27)
  box(pen, "#fff0c4", -0.5, -1.02, 0.48, 0.57)
  box(pen, "#fff0c4", 0.02, -1.02, 0.48, 0.57)
  glow(pen, "255 235 180", 0.3, 0.0, -0.5, 1.0)
}

fn draw_asphalt(pen: Pen, ground: Ground) {
  box(pen, "#3c405e", 0.0, 0.0, F64(ground.width), F64(ground.height))
  for square in ground.squares() {
    shade = if (square.x + square.y) % 2 == 0 { "#262940" } else { "#292c45" }
    box(pen, shade, F64(square.x) + 0.022, F64(square.y) + 0.008, 0.956, 0.984)
  }
}

fn draw_fence(pen: Pen, ground: Ground) {
  (right, bottom, gate) = (F64(ground.width) + 0.1, F64(ground.height) + 0.1, F64(ground.exit.x))
  placed(pen, 0.0, 0.0, () => {
    pen.begin_path()
    pen.move_to(gate, bottom)
    for (x, y) in [(-0.1, bottom), (-0.1, -0.1), (right, -0.1), (right, bottom)] {
      pen.line_to(x, y)
    }

    pen.line_to(gate + 1.0, bottom)
    stroke(pen, "#aab0d6", 0.035)

    // Round dashes of no length make the posts.
    pen.line_cap = :round
    pen.set_line_dash([0.0, 0.5])
    stroke(pen, "#c9cef0", 0.09)
  })
}

// The barrier swings from shut at 0 to open at 1.
pub fn draw_gate(pen: Pen, ground: Ground, openness: F64) {
  exit = middle_of(ground.exit)
  box(pen, "#262940", exit.x - 0.46, exit.y - 0.3, 0.92, 1.1)
  label(pen, "#ffd75e", "EXIT", exit.x, exit.y - 0.08, 0.26)
  label(pen, "#ffd75e", "▼", exit.x, exit.y + 0.2, 0.24)
  placed(pen, F64(ground.exit.x), F64(ground.height) + 0.1, () => {
    pen.rotate(openness * 1.57)
    for i in 0..5 {
      box(pen, if i % 2 == 0 { "#fff6e6" } else { "#f2545b" }, F64(i) * 0.2, -0.04, 0.2, 0.08)
    }

    disc(pen, "#ffd75e", 0.0, 0.0, 0.09)
  })
}

pub fn draw_lampposts(pen: Pen, ground: Ground) {
  for post in ground.lampposts {
    at = middle_of(post)
    placed(pen, at.x, at.y, () => {
      glow(pen, "255 220 140", 0.2, 0.0, 0.0, 1.4)
      box(pen, "#73779a", -0.3, -0.02, 0.6, 0.4, radius: 0.2)
      box(pen, "#2b5c49", -0.24, 0.03, 0.48, 0.29, radius: 0.15)
      box(pen, "#d5dcf5", -0.1, 0.12, 0.2, 0.1, radius: 0.03)
      box(pen, "#d5dcf5", -0.035, -0.2, 0.07, 0.36)
      glow(pen, "255 230 160", 0.8, 0.0, -0.24, 0.36)
      disc(pen, "#fffbe6", 0.0, -0.24, 0.115)
      box(pen, "#14152a", -0.11, -0.38, 0.22, 0.06, radius: 0.03)
    })
  }
}
