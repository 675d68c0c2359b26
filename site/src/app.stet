import ./views/briefing { Briefing, Legend }
import ./views/forecast { Battery, Forecast }
import ./views/map { MapCanvas, Tools }

view Page() {
  <div class="page dark">
    <header><h1>"Twenty Minutes " <span>"to Mars"</span></h1></header>
    <main>
      <div class="orders"><Briefing/></div>
      <div class="stage"><MapCanvas/></div>
      <div class="under-map"><Legend/><Tools/></div>
      <div class="console"><Forecast/><Battery/></div>
    </main>
  </div>
}
