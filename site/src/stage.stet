// The canvas that shows the tank.
import browser
import ./clock
import ./handles { Handles }
import ./keeper
import ./paint/shapes { Pen, start_frame }
import ./paint/scene { Scene }
import ./panels/forecast
import ./rules/vector { Vector }
import ./store

fn animate(canvas: HTMLCanvasElement) {
  context = canvas.get_context("2d") else return
  loop {
    start_frame(canvas, context, scene.extent)
    draw(context)
    _ = await Window.next_frame()
  }
}

fn draw(pen: Pen) {
  tank = store.aquarium.tank.partway(clock.share_of_step)
  picture = Scene {
    tank,
    motes: clock.motes,
    light: clock.light,
    chosen_inlet: keeper.chosen_inlet,
    watched_id: keeper.watched?.id,
    forecast: forecast.drawn,
  }

  picture.draw(pen)
}

fn pick_jelly(event: PointerEvent) {
  middle = Vector { x: event.width, y: event.height } / 2.0
  point = (Vector { x: event.x, y: event.y } - middle) * (scene.extent / middle.x)
  jelly = store.aquarium.tank.jelly_near(point) else return
  keeper.watch(jelly.id)
}

pub view Stage() {
  live count = store.aquarium.tank.jellies.size

  <div class="stage">
    <div class="porthole">
      // The roster picks a jelly too, for anyone who has no pointer.
      <div role="presentation" on.click={pick_jelly(event)}>
        <canvas
          id="tank"
          role="img"
          aria-label="A round tank with {@count.with_noun("comb jelly", "comb jellies")}"
          on.mount={await animate(element)}
        ></canvas>
      </div>
      <span class="drain-label" aria-hidden="true">"Drain"</span>
      <Handles/>
      if clock.pace == :paused { <p class="paused">"Paused"</p> }
    </div>
  </div>
}
