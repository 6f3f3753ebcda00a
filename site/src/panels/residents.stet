// The side of the page that's about the animals.
import widgets/tabs
import ../keeper
import ../rules/tank { capacity }
import ./diary { Diary }
import ./roster { Roster }

type Side = jellies | diary

pub view Residents() {
  var side = Side.jellies
  live count = keeper.aquarium.tank.jellies.size

  <div class="residents">
    <tabs.Tabs
      id="residents"
      aria-label="Records"
      items={Side.all}
      selected={@side}
      on.select={@side = value}
    >
      view label(choice) {
        match choice {
          :jellies => "Jellies, {@count} of {capacity}"
          :diary => "Diary"
        }
      }
    </tabs.Tabs>
    <tabs.Panel id="residents" class="panel">
      match @side {
        :jellies => <Roster/>
        :diary => <Diary/>
      }
    </tabs.Panel>
  </div>
}
