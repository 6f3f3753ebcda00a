// The canvas that shows the tank.
import browser
import ./keeper
import ./paint/shapes { start_frame }
import ./paint/scene

fn animate(canvas: HTMLCanvasElement) {
  context = canvas.get_context("2d") else return
  loop {
    start_frame(canvas, context, scene.extent)
    scene.draw(context, keeper.aquarium.tank, keeper.motes, keeper.time)
    _ = await Window.next_frame()
  }
}

pub view Stage() {
  live count = keeper.aquarium.tank.jellies.size

  <div class="stage">
    <canvas
      id="tank"
      role="img"
      aria-label="A round tank with {@count.with_noun("comb jelly", "comb jellies")}"
      on.mount={await animate(element)}
    ></canvas>
  </div>
}
