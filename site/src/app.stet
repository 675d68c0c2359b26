import browser
import ./paint/scene

view Page() {
  <main class="dark">
    <h1>"Twenty Minutes to Mars"</h1>
    <canvas
      id="map"
      role="img"
      aria-label="Map"
      on.mount={await scene.keep_painted(element)}
    ></canvas>
  </main>
}
