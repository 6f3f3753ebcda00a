import ./stage { Stage }

view Page() {
  <main class="dark room">
    <header>
      <h1>"A Tank Without Corners"</h1>
    </header>
    <div class="stage"><Stage/></div>
  </main>
}
