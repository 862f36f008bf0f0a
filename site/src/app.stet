import browser
import ./levels
import ./picture/paint
import ./picture/relief
import ./picture/survey { Survey }

fn draw_land(canvas: HTMLCanvasElement) {
  pen = paint.fresh_pen(canvas, 2.0) else return
  world = levels.all[0].world()
  relief.draw(pen, world.terrain.value, Survey(world))
}

view Page() {
  <main class="stage">
    <div class="map">
      <canvas
        class="land"
        role="img"
        aria-label="The sea, three ridges and the desert"
        on.mount={draw_land(element)}
      ></canvas>
    </div>
  </main>
}
