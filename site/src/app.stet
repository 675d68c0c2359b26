import ./game
import ./views/map { MapCanvas, Tools }

view Page() {
  <main class="dark">
    <h1>"Twenty Minutes to Mars"</h1>
    <MapCanvas/>
    <output id="battery">"{game.trip.plan.meters_left()} m left"</output>
    <Tools/>
  </main>
}
