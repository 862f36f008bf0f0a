import browser
import ../picture/camera
import ../session
import ./scene

pub view Landscape() {
  <div class="map">
    <canvas
      class="land"
      role="img"
      aria-label="The sea, three ridges and the desert"
      on.mount={scene.draw_land(element)}
    ></canvas>
    <canvas class="weather" aria-hidden="true" on.mount={await scene.animate(element)}></canvas>
    for index, cactus in session.game.world.cactuses key cactus.name {
      foot = session.land.point(cactus.cell)
      <span
        class="tag cactus-{index}"
        style.left="{100.0 * foot.x / camera.width}%"
        style.top="{100.0 * (foot.y + 15.0) / camera.height}%"
      >
        {cactus.name}
      </span>
    }
  </div>
}
