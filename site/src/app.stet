import ./panels/feeding { Feeding }
import ./stage { Stage }

view Page() {
  <main class="dark room">
    <header class="masthead">
      <h1>"A Tank Without Corners"</h1>
      <p>"Keep the comb jellies off the glass, and drifting through their food."</p>
    </header>
    <Stage/>
    <div class="controls panel">
      <Feeding/>
    </div>
  </main>
}
