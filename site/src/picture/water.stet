// Draws the runoff, and the damp ground that it leaves behind.
import browser
import ../rules/grid { xy }
import ../rules/ground { Drop, Ground }
import ./paint { Pen }
import ./survey { Survey }

// Grass and wildflowers come up wherever water has soaked in.
pub fn draw_damp(pen: Pen, land: Survey, ground: Ground) {
  for cell in ground.damp {
    if land.is_hidden(cell) { continue }
    point = land.point(cell)
    paint.oval(pen, point, 6.5, "rgb(84 122 58 / 0.3)", squash: 0.7)
    tuft = point + xy(cell.dice(7) - 0.5, cell.dice(8) - 0.5) * 9.0
    paint.line(pen, [tuft + xy(-1.6, -3.2), tuft, tuft + xy(1.4, -3.8)], "#4f8f45", 1.1)
    if cell.dice(9) < 0.2 { paint.oval(pen, tuft + xy(1.4, -4.2), 1.4, "#fff3b0") }
  }
}

// A stream is wider where more units are running together.
pub fn draw_runoff(pen: Pen, land: Survey, ground: Ground, between_ticks: F64) {
  var streams = Map<Drop, Int>()
  for drop in ground.drops { streams.get_or_insert(drop, 0) += 1 }

  for drop, units in streams {
    color = if land.is_hidden(drop.at) { "rgb(30 155 240 / 0.25)" } else { "rgb(30 155 240)" }
    paint.line(pen, [land.point(drop.from), land.point(drop.at)], color, stream_width(units))
  }

  for drop, units in streams {
    if land.is_hidden(drop.at) { continue }
    glint = land.point(drop.from).mix(land.point(drop.at), between_ticks)
    paint.oval(pen, glint, stream_width(units) * 0.26, "#d6f4ff")
  }
}

fn stream_width(units: Int) -> F64 { min(1.0 + F64(units).sqrt(), 8.0) }
