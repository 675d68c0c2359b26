import widgets/dialog
import widgets/tooltips
import ./dialog_guard
import ./game
import ./held_keys
import ./keys
import ./sharing
import ./views/briefing { Briefing, Legend }
import ./views/delay { Delay }
import ./views/forecast { Battery, Forecast }
import ./views/help { Help }
import ./views/hint { Hint }
import ./views/map { MapCanvas, Tools }
import ./views/mission_bar { MissionBar }
import ./views/report { Goals, NextStep, Report }
import ./views/uncopied_link { UncopiedLink }

with sharing.Copier = sharing.BrowserCopier {}

fn listen() {
  dialog_guard.listen()
  held_keys.listen()
}

view Page() {
  <div class="page dark" on.mount={listen()} on.keydown={keys.run_shortcut(event)}>
    <header>
      <h1>"Twenty Minutes " <span>"to Mars"</span></h1>
      <MissionBar/>
      <Help/>
    </header>
    <main>
      <div class="orders" key={(game.plan_resets, game.report is none)}>
        if game.report is some(drive) { <Report drive={drive}/> } else { <Briefing/> }
        <div class="key"><Legend/></div>
      </div>
      <div class="stage"><MapCanvas/><Delay/></div>
      <div class="advice"><Hint/></div>
      <div class="under-map"><div class="key"><Legend/></div><Tools/></div>
      <div class="console">
        <Forecast/>
        if game.report is none { <Battery/><Goals/> }
        <NextStep/>
      </div>
    </main>
    <UncopiedLink/>
    <dialog.ConfirmDialog/>
    <tooltips.Tooltips/>
  </div>
}
