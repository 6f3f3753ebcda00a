// The side of the page that's about the animals.
import widgets/tabs
import ../keeper
import ../rules/tank { capacity }
import ../store
import ./diary { Diary }
import ./mail { Mail }
import ./roster { Roster }

type Side = jellies | letters | diary

pub view Residents() {
  var side = Side.jellies
  live count = store.aquarium.tank.jellies.size

  <div class="residents">
    <tabs.Tabs
      id="residents"
      aria-label="Records"
      items={Side.all}
      selected={@side}
      on.select={@side = value}
    >
      view label(choice) {
        match choice {
          :jellies => "Jellies, {@count} of {capacity}"
          :letters => {
            "Letters"
            if keeper.offer is not none {
              <span class="waiting" role="img" aria-label="1 waiting">"1"</span>
            }
          }
          :diary => "Diary"
        }
      }
    </tabs.Tabs>
    <tabs.Panel id="residents" class="panel">
      match @side {
        :jellies => <Roster/>
        :letters => <Mail/>
        :diary => <Diary/>
      }
    </tabs.Panel>
  </div>
}
