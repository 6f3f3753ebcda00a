import ./handles
import ./panels/feeding { Feeding }
import ./panels/inlets { InletControls }
import ./panels/roster { Roster }
import ./stage { Stage }

view Page() {
  <main class="dark room" on.keydown.escape={handles.cancel_drag()}>
    <header class="masthead">
      <h1>"A Tank Without Corners"</h1>
      <p>"Keep the comb jellies off the glass, and drifting through their food."</p>
    </header>
    <Stage/>
    <div class="residents panel"><Roster/></div>
    <div class="controls panel">
      <InletControls/>
      <Feeding/>
    </div>
  </main>
}
