import ./views/banner { Banner }
import ./views/controls { Controls }
import ./views/gauges { Gauges }
import ./views/ledger { WaterLedger }
import ./views/map { Landscape }
import ./views/side_view { SideView }

view Page() {
  <div class="game dark">
    <header><h1>"Send a Cloud"</h1></header>
    <main>
      <div class="stage"><Banner/><div class="table"><Landscape/></div></div>
      <SideView/>
      <aside><Controls/><Gauges/><WaterLedger/></aside>
    </main>
  </div>
}
