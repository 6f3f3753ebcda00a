// The dialog that explains the tank, and lists the keys.
import widgets/dialog
import widgets/shortcuts
import ../commands
import ../partings
import ../rules/condition { most_torn_to_thrive }
import ../rules/food { pinches_a_day }
import ../rules/post { first_letter_day }

pub view Guide(on.close) {
  <dialog.Dialog class="guide" aria-label="How to keep comb jellies" on.close={on.close()}>
    <h2 tabindex="-1" autofocus>"How to keep comb jellies"</h2>
    <p>
      "A comb jelly swims with eight rows of tiny paddles, which scatter light into rainbows as they beat. It has no eyes, and it tears on anything hard, so it's kept in a round tank where the water does the steering."
    </p>
    <ol>
      <li>
        <strong>"Aim the inlets. "</strong>
        "Drag a letter round the rim, and its ring to set the aim and flow. Heavy adults swing wide, light hatchlings slip toward the middle, and the drain at the top takes whatever dawdles."
      </li>
      <li>
        <strong>"Feed them. "</strong>
        "A pinch rides out on the chosen inlet's jet. A jelly can't chase food, and only eats what it touches."
      </li>
      <li>
        <strong>"Feed one by hand. "</strong>
        "Once a day, a close-up lets you leave a pinch just ahead of a hungry jelly's mouth, even while paused. It's one of the day's {pinches_a_day}, and a neighbor may take some. The forecast only feeds from the inlet."
      </li>
      <li>
        <strong>"Turn the lights out. "</strong>
        "A full jelly with no more than {most_torn_to_thrive} torn paddles is thriving. It grows overnight, and an adult spawns after two such nights in a row. One that ate nothing shrinks, but none ever dies. Torn paddles stay dark for up to four nights."
      </li>
      <li>
        <strong>"Answer letters. "</strong>
        "From day {first_letter_day}, other aquariums write to offer a swap, always for a jelly with no torn paddle. The Letters tab says who fits, and a close-up says what a jelly lacks. A letter waits until you accept or decline it, and the next comes after the night."
      </li>
    </ol>
    <p>
      "Your first jellies are lobed. Sea gooseberries come by swap, and are round, with two long tentacles. One is full on 6 specks, is an adult from 21 mm and grows to 30, and its young are gooseberries. They float up toward the drain, so keep the water sweeping past it."
    </p>
    <p>
      "The white circle marks the jelly that you're watching. A jelly touches things as that circle, which holds its body and any tentacles, so it's knocked when the circle meets the glass."
    </p>
    <p>
      "The tank is kept in this browser. If you're away for an hour or more, one night passes. A jelly that's thriving then grows and spawns as at lights out. Any other only mends, and keeps its length and its run of thriving nights."
    </p>
    <shortcuts.Sheet class="keys" commands={commands.all}/>
    <footer>
      <button
        class="ghost"
        on.click={
          partings.ask_to_start_over()
          on.close()
        }
      >
        "Start a new tank"
      </button>
      <button class="primary" on.click={on.close()}>"Back to the tank"</button>
    </footer>
  </dialog.Dialog>
}
