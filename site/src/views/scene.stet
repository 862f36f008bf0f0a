// Keeps the map's two canvases up to date. One has the land, and the other has all that moves.
import browser
import ../picture/aiming
import ../picture/camera
import ../picture/meadow
import ../picture/paint { Pen }
import ../picture/relief
import ../picture/saguaro
import ../picture/sky { Sighting }
import ../picture/water
import ../rules/game { Waypoint }
import ../session

const opening_seconds = 0.7

// When each cactus that's in flower began to open, by its index.
var flowering_since = Map<Int, F64>()
var won_since = 0.0

// The browser wipes a canvas if its graphics are reset, as they may be after a sleep.
pub fn keep_land_drawn(canvas: HTMLCanvasElement) {
  draw_land(canvas)
  canvas.on_contextrestored(_ => draw_land(canvas))
}

fn draw_land(canvas: HTMLCanvasElement) {
  pen = paint.fresh_pen(canvas, 2.0) else return
  relief.draw(pen, session.world.terrain.value, session.land.value)
}

pub fn animate(canvas: HTMLCanvasElement) {
  loop {
    now = await Window.next_frame()
    pen = paint.fresh_pen(canvas, sharpness()) else return
    draw_frame(pen, now / 1000.0)
  }
}

// A small screen gets a smaller canvas, since this one is painted for every frame.
fn sharpness() -> F64 {
  screen_pixels = F64(Window.size().0) * window.device_pixel_ratio
  if screen_pixels > camera.width * 1.3 { 2.0 } else { 1.0 }
}

fn draw_frame(pen: Pen, now: F64) {
  // The clock for decoration stands still for someone who has asked for less motion.
  seconds = if Window.matches_media("(prefers-reduced-motion: reduce)") { 0.0 } else { now }
  (world, ground, land) = (session.world, session.game.ground, session.land)
  water.draw_damp(pen, land.value, ground)
  aiming.draw_track(pen, world.terrain.value, land.value, session.track)
  water.draw_runoff(pen, land.value, ground, session.between_ticks)
  draw_meadows(pen, now)
  draw_cactuses(pen, now)
  sky.draw_wind(pen, world.wind, seconds)
  if session.is_aiming {
    aiming.draw_forecast(pen, world.terrain.value, land.value, session.forecast)
    aiming.draw_arrow(pen, world.start, session.shot)
  }

  if sighting() is some(seen) { sky.draw_cloud(pen, world.terrain.value, seen, seconds) }
}

fn draw_meadows(pen: Pen, now: F64) {
  if session.phase != :won {
    @won_since = now
    return
  }

  (terrain, land) = (session.world.terrain, session.land)
  for index, cactus in session.world.cactuses {
    meadow.draw(pen, terrain.value, land.value, cactus.cell, saguaro.color(index), now - @won_since)
  }
}

fn draw_cactuses(pen: Pen, now: F64) {
  for index, cactus in session.world.cactuses {
    drunk = session.game.ground.drunk[index]
    if cactus.stage(drunk) != :flowering { @flowering_since[index] = now }
    bloom = min((now - @flowering_since.get_or_insert(index, now)) / opening_seconds, 1.0)
    saguaro.draw(pen, session.land.point(cactus.cell), cactus, drunk, saguaro.color(index), bloom)
  }
}

// The cloud is drawn between its last two ticks, so that it glides on a screen of any speed.
fn sighting() -> Sighting? {
  start = Waypoint { position: session.world.start, altitude: session.shot.height, rain: 0 }
  if session.is_aiming {
    return Sighting { position: start.position, altitude: start.altitude }
  }

  cloud = try session.game.cloud
  before = session.track.get(session.track.size - 2) else start
  climb = F64(cloud.altitude - before.altitude) * session.between_ticks
  Sighting {
    position: before.position.mix(cloud.position, session.between_ticks),
    altitude: before.altitude + climb.to_int_clamped(),
    water: cloud.water(),
    droplets: cloud.droplets,
  }
}
