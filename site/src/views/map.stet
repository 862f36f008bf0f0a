import browser
import ./scene

pub view Landscape() {
  <div class="map">
    <canvas
      class="land"
      role="img"
      aria-label="The sea, three ridges and the desert"
      on.mount={scene.draw_land(element)}
    ></canvas>
    <canvas class="weather" aria-hidden="true" on.mount={await scene.animate(element)}></canvas>
  </div>
}
