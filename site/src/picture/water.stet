// Draws the runoff, and the damp ground that it leaves behind.
import browser
import ../rules/ground { Drop, Ground }
import ./paint { Pen }
import ./survey { Survey }

// Ground turns dark where water has soaked in. No cactus's slopes have a color like it.
const damp_color = "rgb(58 38 28 / 0.45)"

pub fn draw_damp(pen: Pen, land: Survey, ground: Ground) {
  for cell in ground.damp {
    if not land.is_hidden(cell) {
      paint.oval(pen, land.point(cell), 6.0, damp_color, squash: 0.7)
    }
  }
}

// A stream is wider where more units are running together.
pub fn draw_runoff(pen: Pen, land: Survey, ground: Ground, between_ticks: F64) {
  var streams = Map<Drop, Int>()
  for drop in ground.drops { streams.get_or_insert(drop, 0) += 1 }

  for drop, units in streams {
    color = if land.is_hidden(drop.at) { "rgb(30 155 240 / 0.25)" } else { "rgb(30 155 240)" }
    paint.line(pen, [land.point(drop.from), land.point(drop.at)], color, stream_width(units))
  }

  for drop, units in streams {
    if land.is_hidden(drop.at) { continue }
    glint = land.point(drop.from).mix(land.point(drop.at), between_ticks)
    paint.oval(pen, glint, stream_width(units) * 0.26, "#d6f4ff")
  }
}

fn stream_width(units: Int) -> F64 { min(1.0 + F64(units).sqrt(), 8.0) }
