import widgets/shortcuts
import widgets/tabs
import ./commands { Action }
import ./session
import ./views/banner { Banner }
import ./views/controls { Controls }
import ./views/flight_log { Log }
import ./views/gauges { Gauges, Totals }
import ./views/help { Help, Solution }
import ./views/ledger { WaterLedger }
import ./views/level_picker { LevelPicker }
import ./views/map { Landscape }
import ./views/shield { Shield }
import ./views/side_view { SideView }
import ./progress

// Whatever the player does, nothing is saved except the result of a game that has been won.
claim before progress.record_win(played) { played.phase() == :won }
claim never uses Storage.set except [progress.save]
claim never uses progress.save except [progress.save_wins]

type Overlay = help | solution

var overlay: Overlay? = none
var keys = shortcuts.Listener()

fn run(chosen: Action) {
  match chosen {
    :send => session.send()
    :skip_ahead => session.skip_ahead()
    :take_back => session.take_back()
    :start_over => session.start_over()
    :help => @overlay = :help
  }
}

view Page() {
  <div
    class="game dark"
    on.keydown={if @keys.press(event, commands.all) is some(chosen) { run(chosen) }}
  >
    <header>
      <h1>"Send a Cloud"</h1>
      <LevelPicker/>
      <div class="aids">
        <button class="ghost small" on.click={@overlay = :solution}>"Solution"</button>
        <button class="ghost small" on.click={@overlay = :help}>"How to play"</button>
      </div>
    </header>
    <main>
      <tabs.Panel id="levels" class="level">
        <div class="scenery">
          <div class="stage">
            <Banner/>
            <div class="table"><Landscape key={session.level_index}/></div>
          </div>
          <Totals/>
          <SideView/>
        </div>
        <aside><Controls/><Gauges/><WaterLedger/><Log key={session.level_index}/></aside>
      </tabs.Panel>
    </main>
    if @overlay == :help { <Help on.close={@overlay = none}/> }
    if @overlay == :solution { <Solution on.close={@overlay = none}/> }
    <Shield/>
  </div>
}
