import widgets/dialog
import widgets/tooltips
import ./console
import ./diagram/diagram { Diagram }
import ./panels/chart { Chart }
import ./panels/conditions { Conditions }
import ./panels/controls { Controls }
import ./panels/pattern_editor { PatternEditor }
import ./panels/report { Report }
import ./panels/scoreboard { Scoreboard }
import ./panels/suggestion { Suggestion }

view Page() {
  <main class="console dark">
    <header>
      <hgroup>
        <h1>"Empty Cabins for Midway Stations"</h1>
        <p>"Cabins fill at the top. Send some out empty, and keep the longest wait short."</p>
      </hgroup>
      <Controls/>
    </header>
    <Diagram shift={console.shift} part_second={console.part_second}/>
    <div class="panels">
      <PatternEditor/>
      <Suggestion/>
      <Conditions/>
    </div>
    <div class="panels">
      <Chart morning={console.shift.morning} history={console.shift.history}/>
      <Scoreboard shift={console.shift}/>
    </div>
    if console.shows_report {
      <Report
        shift={console.shift}
        on.close={console.show_report(false)}
        on.begin={console.begin(value)}
      />
    }
    <dialog.ConfirmDialog/>
    <tooltips.Tooltips/>
  </main>
}
