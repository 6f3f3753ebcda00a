// The list of jellies, with how much each has eaten today.
import ../keeper
import ../rules/jelly { Jelly }
import ../rules/names { name_of }
import ../store
import ./close_up { CloseUp }

pub view Roster() {
  if keeper.watched is some(jelly) { <CloseUp jelly={jelly}/> }
  <ul class="roster" aria-label="Jellies">
    for jelly in store.aquarium.tank.jellies key jelly.id {
      <li><Resident jelly={jelly}/></li>
    }
  </ul>
}

view Resident(jelly: Jelly) {
  live condition = jelly.condition
  live torn = @condition.paddles.torn_count()
  live appetite = @condition.kind().appetite

  <button
    class="plain resident"
    class.gooseberry={@condition.species == :gooseberry}
    class.full={@condition.is_full()}
    aria-pressed={keeper.watched?.id == jelly.id}
    on.click={keeper.watch(jelly.id)}
  >
    <span class="name">{name_of(jelly.id)}</span>
    if @condition.species == :gooseberry { <Berry/> }
    if @torn > 0 { <small class="torn">"{@torn} torn"</small> }
    <span class="meals" role="img" aria-label="has eaten {@condition.meals} of {@appetite}">
      for i in 0..@appetite { <i class.eaten={i < @condition.meals}></i> }
    </span>
  </button>
}

view Berry() {
  <svg class="berry" viewBox="0 0 28 16" role="img" aria-label="gooseberry">
    <circle cx="7" cy="8" r="5.5"/>
    <path d="M12 5c4-4 6 1 9 0s4-3 6-2M12 11c4 4 6-1 9 0s4 3 6 2"/>
  </svg>
}
