// What the keeper has chosen in this window, and their deeds. The store saves each deed, and shares
// it with the other windows.
import ./night
import ./rules/aquarium { Aquarium }
import ./rules/inlet { Inlet, InletIndex }
import ./rules/post { Offer, Swap }
import ./store

// The inlet that the sliders set, and that food comes from.
pub var chosen_inlet: InletIndex = 0

var watched_id: Size = 0

// The jelly in the close-up.
pub live watched = store.aquarium.tank.jellies.first_where(jelly => jelly.id == @watched_id)
  else store.aquarium.tank.jellies.first()

pub live offer = store.aquarium.offer()

pub fn watch(id: Size) { @watched_id = id }

pub fn choose_inlet(index: InletIndex) { @chosen_inlet = index }

pub fn set_inlet(index: InletIndex, inlet: Inlet) {
  store.attempt((aquarium, _) => {
    is_different = aquarium.tank.inlets[index] != inlet
    aquarium.tank.inlets[index] = inlet
    is_different
  })
}

pub fn feed() {
  if night.is_dark { return }
  store.change((aquarium, rng) => aquarium.tank.feed(@chosen_inlet, edit rng))
}

pub fn feed_by_hand(id: Size) {
  if night.is_dark { return }
  store.attempt((aquarium, rng) => aquarium.tank.feed_by_hand(id, edit rng))
}

pub fn rehome(id: Size) -> Bool { store.change((aquarium, _) => aquarium.tank.rehome(id)) }

pub fn swap(offer: Offer, id: Size) -> Swap {
  made = store.change((aquarium, _) => aquarium.swap(offer, id))
  @watched_id = made.came
  made
}

pub fn decline(offer: Offer) { store.attempt((aquarium, _) => aquarium.decline(offer)) }

pub fn start_over() {
  night.call_off()
  store.change((aquarium, _) => {
    aquarium = Aquarium {
      ..Aquarium(),
      deeds: aquarium.deeds,
      tank_number: aquarium.tank_number + 1,
    }
  })

  @watched_id = 0
}
