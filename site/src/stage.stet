// The canvas that shows the tank.
import browser
import ./handles { Handles }
import ./keeper
import ./paint/shapes { Pen, start_frame }
import ./paint/scene { Scene }

fn animate(canvas: HTMLCanvasElement) {
  context = canvas.get_context("2d") else return
  loop {
    start_frame(canvas, context, scene.extent)
    draw(context)
    _ = await Window.next_frame()
  }
}

fn draw(pen: Pen) {
  picture = Scene {
    tank: keeper.aquarium.tank,
    motes: keeper.motes,
    time: keeper.time,
    chosen_inlet: keeper.chosen_inlet,
  }

  picture.draw(pen)
}

pub view Stage() {
  live count = keeper.aquarium.tank.jellies.size

  <div class="stage">
    <div class="porthole">
      <canvas
        id="tank"
        role="img"
        aria-label="A round tank with {@count.with_noun("comb jelly", "comb jellies")}"
        on.mount={await animate(element)}
      ></canvas>
      <Handles/>
    </div>
  </div>
}
