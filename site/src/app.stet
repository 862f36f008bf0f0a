import widgets/tabs
import ./session
import ./views/banner { Banner }
import ./views/controls { Controls }
import ./views/gauges { Gauges }
import ./views/ledger { WaterLedger }
import ./views/level_picker { LevelPicker }
import ./views/map { Landscape }
import ./views/side_view { SideView }

view Page() {
  <div class="game dark">
    <header>
      <h1>"Send a Cloud"</h1>
      <LevelPicker/>
    </header>
    <main>
      <tabs.Panel id="levels" class="level">
        <div class="stage">
          <Banner/>
          <div class="table"><Landscape key={session.level_index}/></div>
        </div>
        <SideView/>
        <aside><Controls/><Gauges/><WaterLedger/></aside>
      </tabs.Panel>
    </main>
  </div>
}
