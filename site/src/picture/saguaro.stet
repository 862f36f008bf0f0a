// Draws a cactus, which is thin when it's dry, swells as it drinks, and slumps if it's flooded.
import browser
import math { tau }
import ../rules/cactus { Cactus }
import ../rules/grid { Vector, xy }
import ./camera
import ./paint { Color, Pen, hex }

// Each cactus of a level has its own color, for its flowers, its slopes and its gauge.
const colors = [0xff6fae, 0xa88cff, 0x3fe0c0]

pub fn color(index: Int) -> Color { hex(colors[index % colors.size]) }

// A trunk or an arm, which curves from its root toward its elbow and on to its tip.
data Limb { root: Vector, elbow: Vector, tip: Vector, girth: F64 }

// `bloom` is how far the flowers have opened, from 0 to 1.
pub fn draw(pen: Pen, foot: Vector, cactus: Cactus, drunk: Int, petals: Color, bloom: F64) {
  is_flooded = cactus.stage(drunk) == :flooded
  fullness = min(F64(drunk) / F64(cactus.thirst), 1.0)
  size = camera.scale(cactus.cell.center()) * (1.05 + 0.15 * fullness)
  skin = if is_flooded { hex(0x7d6b3c) } else { hex(0x8a9150).mix(hex(0x3d9a5b), fullness) }

  pen.save()
  pen.translate(foot.x, foot.y)
  pen.scale(size, size)
  if is_flooded {
    paint.oval(pen, xy(0.0, 0.0), 30.0, "rgb(30 140 220 / 0.85)", squash: 0.5)
  }

  paint.oval(pen, xy(0.0, 0.0), 16.0, petals.css(opacity: 0.4), squash: 0.6)
  paint.stroke(pen, petals.css(), 1.5)
  paint.line(pen, [xy(0.0, 0.0), xy(36.0, -10.0)], "rgb(70 45 80 / 0.22)", 5.0 + 5.0 * fullness)
  if is_flooded { pen.rotate(0.16) }
  for limb in limbs(is_flooded) {
    draw_limb(pen, limb, limb.girth * (6.0 + 8.0 * fullness), skin)
    if bloom > 0.0 {
      draw_flower(pen, limb.tip - xy(0.0, 6.0 * limb.girth), 9.0 * limb.girth * bloom, petals)
    }
  }

  pen.restore()
}

fn limbs(is_flooded: Bool) -> List<Limb> {
  droop = if is_flooded { 30.0 } else { 0.0 }
  [
    Limb {
      root: xy(0.0, -19.0),
      elbow: xy(-20.0, -16.0 - droop / 3.0),
      tip: xy(-18.0, droop - 39.0),
      girth: 0.75,
    },
    Limb {
      root: xy(0.0, -28.0),
      elbow: xy(20.0, -25.0 - droop / 3.0),
      tip: xy(18.0, droop - 47.0),
      girth: 0.75,
    },
    Limb {
      root: xy(0.0, -3.0),
      elbow: xy(0.0, -40.0),
      tip: xy(droop / 3.0, droop / 4.0 - 58.0),
      girth: 1.0,
    },
  ]
}

// Narrower and lighter strokes toward the sun make a limb look round and ribbed.
fn draw_limb(pen: Pen, limb: Limb, width: F64, skin: Color) {
  for (shift, share, light) in [
    (0.0, 1.0, 0.62), (-0.1, 0.68, 1.0), (-0.24, 0.12, 1.35), (0.04, 0.08, 1.2),
  ] {
    x = shift * width
    pen.begin_path()
    pen.move_to(limb.root.x + x, limb.root.y)
    pen.quadratic_curve_to(limb.elbow.x + x, limb.elbow.y, limb.tip.x + x, limb.tip.y)
    paint.stroke(pen, (skin * light).css(), width * share)
  }
}

fn draw_flower(pen: Pen, center: Vector, radius: F64, petals: Color) {
  for (reach, tint) in [(1.0, petals), (0.58, hex(0xfffaf0))] {
    for petal in 0..7 {
      angle = tau * (F64(petal) + reach) / 7.0
      middle = center + xy(angle.cos(), angle.sin() * 0.85) * (radius * reach * 0.72)
      paint.oval(pen, middle, radius * reach * 0.42, tint.css())
    }
  }

  paint.oval(pen, center, radius * 0.28, "#ffc531")
}
