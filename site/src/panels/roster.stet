// The list of jellies, with how much each has eaten today.
import ../keeper
import ../rules/jelly { Jelly }
import ../rules/names { name_of }
import ./close_up { CloseUp }

pub view Roster() {
  if keeper.watched is some(jelly) { <CloseUp jelly={jelly}/> }
  <ul class="roster" aria-label="Jellies">
    for jelly in keeper.aquarium.tank.jellies key jelly.id {
      <li><Resident jelly={jelly}/></li>
    }
  </ul>
}

view Resident(jelly: Jelly) {
  live condition = jelly.condition
  live torn = @condition.paddles.torn_count()
  live appetite = @condition.kind().appetite

  <button
    class="plain resident"
    class.full={@condition.is_full()}
    aria-pressed={keeper.watched?.id == jelly.id}
    on.click={keeper.watch(jelly.id)}
  >
    <span class="name">{name_of(jelly.id)}</span>
    if @torn > 0 { <small class="torn">"{@torn} torn"</small> }
    <span class="meals" role="img" aria-label="has eaten {@condition.meals} of {@appetite}">
      for i in 0..@appetite { <i class.eaten={i < @condition.meals}></i> }
    </span>
  </button>
}
