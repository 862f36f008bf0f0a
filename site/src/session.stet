// The state of play, and everything that the player can do to it.
import ./levels
import ./picture/survey { Survey }
import ./progress
import ./rules/cloud { Shot }
import ./rules/game { Waypoint }
import ./rules/log { Entry }
import ./rules/visit { Present, Visit }

const milliseconds_per_tick = 50.0
const opening_shot = Shot { heading: 90, push: 50, height: 1200 }

// The forecast stops at about the third ridge, and the rest is left to the player's eye.
pub const forecast_column = 70.0

pub var level_index: Int = progress.first_unfinished() else 0
pub live level = levels.all[@level_index]
var current = Visit(@level.world(), opening_shot)
pub live game = @current.attempt.game
pub live shot = @current.attempt.shot
pub live turns = @current.attempt.turns
pub live log = @current.log
pub var land = Frozen.of(Survey(@game.world))

// Whose track the map and the side view show, besides any forecast.
pub type OnShow = moving_cloud | entry(Int) | nothing

// The selected entry gives way to a cloud whose water is moving.
pub live on_show: OnShow = if @game.is_moving() {
  :moving_cloud
} else if @log.selected is some(number) {
  :entry(number)
} else {
  :nothing
}

pub live track: List<Waypoint> = match @on_show {
  :moving_cloud => @current.flight.track
  :entry(_) => @log.selected_track()
  :nothing => []
}

// The levels that the player has left, by their indexes.
var waiting = Map<Int, Visit>()

// How far the clock is from one tick to the next, from 0 up to 1.
pub var between_ticks = 0.0

// This has its own name so that the forecast isn't worked out again at every tick.
pub live world = @game.world
pub live forecast = @world.forecast(@shot, forecast_column)

pub live phase = @game.phase()
pub live is_aiming = @phase == :aiming

// After the last level comes any that was skipped.
pub live next_level: Int? = if @level_index + 1 < levels.all.size {
  @level_index + 1
} else {
  progress.first_unfinished()
}

// The page shows the open level's title and par beside the game, so the two have to agree.
tested claim @world.title == @level.title and @world.cactuses == @level.cactuses

pub fn present(entry: Entry) -> Present { @current.present(entry) }

pub fn open_level(index: Int) {
  if index == @level_index { return }

  // A level that was won starts afresh, and keeps only its log.
  if @phase == :won {
    @current.start_over()
    @current.aim(opening_shot)
  }

  @waiting[@level_index] = @current
  @level_index = index
  @current = @waiting.swap_remove(index) else Visit(@level.world(), opening_shot)
  @land = Frozen.of(Survey(@game.world))
  @between_ticks = 0.0
}

pub fn aim(wanted: Shot) { @current.aim(wanted) }

pub fn select(number: Int) {
  claim identical(@current.attempt, old @current.attempt)

  @current.select(number)
}

pub fn use_aim(number: Int) {
  claim identical(@current.attempt.game, old @current.attempt.game)

  @current.use_aim(number)
}

pub fn send() {
  if not @is_aiming { return }
  @current.send()
  @between_ticks = 0.0
}

pub fn skip_ahead() {
  while @game.is_moving() { tick() }
}

pub fn take_back() { @current.take_back() }

// The clouds that remain may be a win.
pub fn take_back_cloud(number: Int) {
  @current.take_back_cloud(number)
  record_any_win()
}

pub fn start_over() { @current.start_over() }

task play {
  run while @game.is_moving()

  var last_frame = await Window.next_frame()
  loop {
    now = await Window.next_frame()

    // A hidden tab gets no frames, so a long gap counts as a short one.
    @between_ticks += min(now - last_frame, 250.0) / milliseconds_per_tick
    last_frame = now
    while @between_ticks >= 1.0 and @game.is_moving() {
      @between_ticks -= 1.0
      tick()
    }
  }
}

fn tick() {
  @current.tick()
  record_any_win()
}

fn record_any_win() {
  if @game.phase() == :won { progress.record_win(@game) }
}
