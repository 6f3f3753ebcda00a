// The inlets' handles, which lie over the canvas. They're elements and not paint so that a finger
// can drag them, and still scroll the page from anywhere else on the tank.
import ./keeper
import ./paint/scene
import ./pointer { on_screen }
import ./rules/handles { Handle }
import ./rules/inlet { Inlet, InletIndex, letter_of }
import ./rules/vector { Vector }
import ./store

// `grabbed` is where the pointer went down, in pixels, and `before` is the inlet as it was then.
data Drag { pointer: Int, index: InletIndex, handle: Handle, grabbed: Vector, before: Inlet }

var drag: Drag? = none

fn grab(event: PointerEvent, index: InletIndex, handle: Handle) {
  if event.button != 0 or @drag is not none { return }
  keeper.choose_inlet(index)
  before = store.aquarium.tank.inlets[index]
  @drag = Drag { pointer: event.id, index, handle, grabbed: on_screen(event), before }
}

// The handle moves as far as the pointer has, so it doesn't jump if it was grabbed off center.
fn follow(event: PointerEvent) {
  held = @drag else return
  if event.id != held.pointer { return }
  moved = (on_screen(event) - held.grabbed) * (2.0 * scene.extent / event.width)
  wanted = held.handle.position(held.before) + moved
  keeper.set_inlet(held.index, held.handle.dragged_to(wanted, held.before))
}

fn let_go(event: PointerEvent) {
  if @drag?.pointer == event.id { @drag = none }
}

// Puts the inlet back as it was before the drag.
pub fn cancel_drag() {
  held = @drag.take() else return
  keeper.set_inlet(held.index, held.before)
}

// If the button comes up in another window, this one may never hear of it.
task let_go_on_leaving {
  loop {
    await Window.wait_for(["blur"])
    @drag = none
  }
}

fn percent(coordinate: F64) -> F64 { 50.0 + 50.0 * coordinate / scene.extent }

// The sliders do all that these do, so they're hidden from screen readers.
pub view Handles() {
  <div
    class="handles"
    aria-hidden="true"
    on.pointermove={follow(event)}
    on.pointerup={let_go(event)}
    on.pointercancel={if @drag?.pointer == event.id { cancel_drag() }}
  >
    for index in inlet.indexes {
      for handle in Handle.all {
        position = handle.position(store.aquarium.tank.inlets[index])
        <div
          class="handle {handle.name}"
          class.chosen={index == keeper.chosen_inlet}
          data-inlet={letter_of(index)}
          style.left="{percent(position.x)}%"
          style.top="{percent(position.y)}%"
          on.pointerdown={grab(event, index, handle)}
          on.pointermove={}
        >
          if handle == :knob { {letter_of(index)} }
        </div>
      }
    }
  </div>
}
