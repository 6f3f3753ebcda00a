import widgets/toasts
import widgets/tooltips
import ./commands
import ./handles
import ./panels/evening { Evening }
import ./panels/feeding { Feeding }
import ./panels/forecast { Outlook }
import ./panels/inlets { InletControls }
import ./panels/residents { Residents }
import ./panels/toolbar { Toolbar }
import ./stage { Stage }

view Page() {
  <main
    class="dark room"
    on.keydown={if event.key == "Escape" { handles.cancel_drag() } else { commands.press(event) }}
  >
    <header class="masthead">
      <h1>"A Tank Without Corners"</h1>
      <p>"Keep the comb jellies off the glass, and drifting through their food."</p>
    </header>
    <Stage/>
    <Residents/>
    <div class="controls panel">
      <InletControls/>
      <Outlook/>
      <Feeding/>
      <Evening/>
      <Toolbar/>
    </div>
    <toasts.ToastList/>
    <tooltips.Tooltips/>
  </main>
}
