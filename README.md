# A Tank Without Corners

A round aquarium of comb jellies, drawn on a canvas. You tune three slow inlets so that the jellies
stay off the glass and still drift through their food. It's a web page written in Stet, whose pages
are experimental, and it has only been tried in Chromium.

    stet run --watch    # serves it at http://127.0.0.1:8080
    stet test           # needs Node 22.15 or later, and Chromium
    stet prove
    stet release        # writes the site to site/dist

## How to use it

1. **Aim the inlets.** Drag a letter round the rim, and its ring to set the aim and flow, or use the
   sliders. Adults swing wide and sink, hatchlings rise and slip into an eddy's eye, and food creeps
   out toward the drain. The forecast tries your setting on your own jellies, and can draw their paths.
   It's only a guide: a knock can come later than its two minutes, or with other feeding. That's
   likely in a tank that's crowded with full-grown adults, where one jostle changes every path.
2. **Release food** from the chosen inlet. There are eight pinches of thirty specks a day. Once a
   day, one of them can go by hand to the jelly that you're watching.
3. **Turn the lights out.** Overnight, jellies grow, mend and spawn, and the diary says who did.
4. **Answer letters.** Other aquariums offer swaps, which bring sea gooseberries. Those float up to the
   drain, and need a sweep of water past it. With the inlets at their first places, one setting that
   suits all three kinds is aim/flow **A 80/5, B -25/5 and C 80/5, feeding from B**.

The Guide button explains more, and lists the keys. The tank is saved in your browser. In a short, wide
window it stays in view, and the controls scroll beside it.

## Feeding by hand

- The close-up offers "Feed Dot by hand", once a day and also while paused. It doesn't ask first, and
  does nothing while the lights are out.
- It uses one of the day's eight pinches. The thirty specks appear at rest, in a cloud 40 mm across that's
  centered on the edge of the jelly's circle, straight ahead of its mouth. Any that would be outside the
  glass lie against it. They're ordinary food from then on, and a neighbor may take some.
- If today's is used, the jelly is full or no pinch is left, nothing is spent, and the close-up gives the
  first of those reasons that applies.
- It comes back after a night of either kind, and with a new tank or a save from before there was feeding
  by hand. A reload, another window, a swap or a rehoming doesn't bring it back.
- It moves no jelly and changes no inlet. The forecast feeds only from the chosen inlet.

## Letters

From the morning of day 4, other aquariums write to offer a swap. They come in this order, round and
round, and each wants a jelly with no torn paddle.

| Wants | Sends |
|-|-|
| A lobed jelly of 60 mm or more | A whole 24 mm gooseberry |
| A lobed hatchling of 24 mm or more | A whole 18 mm gooseberry |
| A 30 mm gooseberry | A whole 18 mm lobed hatchling |
| A gooseberry that hatched in this tank | A 48 mm lobed adult with 16 torn paddles, four nights from whole |

- One letter waits at a time, and never lapses. Once it's accepted or declined, the next comes after
  the next night, of either kind. Declining doesn't ask first, since the letter comes round again.
- The Letters tab shows the letter, who fits it and how many swaps you've made. A close-up offers the
  swap, or says what the jelly lacks. The morning's news says if a letter is waiting.
- A swap asks first, and is judged again at the yes. If that letter is no longer waiting, or the jelly
  no longer fits, nothing happens and the page says why.
- It works in a full tank too. The newcomer takes the next name, joins the end of the roster, and starts
  in the middle, hungry, with no thriving nights behind it. The close-up turns to it.
- What the leaver ate that day still counts as eaten. That day's diary entry says who left and who came.
- A new tank starts the letters and the count of swaps again. A save from before there were letters has
  the first one waiting from day 4.

## What the brief left open

- A jelly touches things as a circle, which holds its body and any tentacles. Those reach 11 mm past a
  lobed hatchling, and 15 mm past a gooseberry of any size. So the glass can tear one that's side on,
  with water still showing between them. The watched jelly is marked with its circle.
- Things touch when they're within 0.8 mm. A jelly feels and eats a speck by the speck's middle.
- A jelly chooses a stroke every 0.6 seconds, and turns by resting one side's rows. It swims in
  proportion to its working paddles, which are those that are intact and beating.
- A torn jelly turns in proportion to its working paddles too.
- The body is clear, so an intact row's light may show through it where that row crosses a torn one.
- The glass tears two paddles at a knock, and the drain four. The jelly is then limp for a second and a
  half, and safe from another knock for five. A tear mends in two to four nights.
- A jelly thrives if it's full and has at most six torn paddles. A lobed one then grows 3 mm in the
  night, up to 72 mm, or 6 mm if it's a hatchling. It's an adult from 36 mm.
- The close-up of a jelly with more than six torn paddles says that it's too torn to grow tonight, however
  much it has eaten, and also if it would shrink. It can still be fed by hand.
- A gooseberry is full on 6 specks, and grows 3 mm on a thriving night, up to 30 mm. It's an adult from
  21 mm. At every size it fishes with its whole circle, and floats up toward the drain.
- An adult spawns on every second thriving night in a row, and its young are of its own species. The
  tank holds twelve, and a full one can send one jelly to a new home.
- Parents of whichever species has fewer jellies in the tank that evening spawn first. With equal numbers,
  and within a species, the roster's order decides. A close-up says "ready to spawn" only if that jelly
  would get a hatchling were the night to come now. If it's due but would miss out, it says that there's
  no room for its young, and the night still starts its run afresh.
- At lights out, a jelly that ate nothing shrinks by 1 mm, down to 12 mm. None dies.
- The tank stands still while the page is closed or hidden. Being away for an hour or more passes
  one night, however long it was. A jelly that's thriving then grows and spawns as at lights out.
  Any other only mends, and keeps its length and its run of thriving nights.
- Lights out passes the night after two seconds, or at once if you leave the page before then. Starting
  over in any window calls that night off, and the lights come back on.
- Every window shows the same tank. What you do, each meal and each tear are saved at once, and so is a
  pause, after which the paused windows match. So a paused window takes back no meal or tear.
- Two windows that are both running each move their own copy, and keep to whichever is further on, so
  the jellies can jump. If both copies have a meal or a tear in the same instant, one of those is lost.
- A browser has no lock on its storage. So what you do in one window can still undo a deed, a meal or a
  tear that came in another within a few milliseconds of it.
- The tank moves in ten steps to a second of its time, at either pace and any frame rate, and a jelly eats
  at most one speck in each. Between steps, jellies and food are drawn on their way to the next. A paused
  tank is drawn at its last step.
- The forecast runs a copy of the tank for two minutes. Its jellies start where yours are, with their
  sizes and tears, but hungry. They get four pinches of its own, whatever you've fed today.
- It takes the same steps as the tank, and its first pinch is at 30 seconds. So with no food in the water,
  it knocks until then just those that the tank would. After that, where each speck goes is partly luck.
- Its paths run from where each jelly was when it was worked out. Green hatching shows where its food
  goes, since only real food is amber.
- Its three kinds are lobed adults, lobed hatchlings, and gooseberries of any age.
- A kind "scrapes the glass" if any of them is knocked in that trial, and those are named. Otherwise it
  "drifts through the food" if each of them ate, and together they had half of a day's meals. A kind
  that's absent has no bearing on the advice. If gooseberries scrape, the advice is about them first.
- The advice for gooseberries that scrape or miss the food is flow 5, with the lowest inlet aimed at -25 and
  the others at 80. If that's set already, whichever inlet is chosen, it suggests easing the lowest to
  flow 3, or for hungry ones feeding from another inlet. That's only a guess. If it doesn't help, the first
  advice comes back, and you may have to find a setting of your own.
- The forecast is worked out afresh when the page opens, when an inlet or the choice of inlet changes,
  and after a night, a rehoming, a swap or a new tank. Drifting and feeding don't change it.
- Scrolling never changes an inlet. A finger sets a slider once it lifts or has gone 20 pixels sideways,
  and a drag that the browser interrupts is undone.
- Food that's still floating at night is filtered out. The pale streaks are silt, and aren't food.
- A 36 mm adult that shrinks is a hatchling again, and can come of age twice.
- A reload forgets the choice of inlet, and Pause.
- A jelly that's on the glass at lights out can be knocked again as it wakes.
- Only the window where the lights were turned out goes dark.
- A refused save isn't offered back.

## Its rules, and how they're checked

The proofs are about one window's copy of the tank, and hold for both species. It's only tested that each
button acts on the right jelly, that the page shows what the rules work out, and that the tank is saved and
shared between windows. A save from a window that's further on replaces the whole tank, within the limits
above.

| Rule | Proved | Only tested |
|-|-|-|
| Currents never carry anything through the glass | Every jelly and speck, taken as a circle, is wholly inside the glass at all times, and a step leaves each mote of silt inside it. A jelly's circle is as wide as its body and tentacles. | The current itself only slides along the glass, and nothing jumps about. Silt starts inside. A jelly's paddles, flesh and tentacles are drawn within its circle, and that's the circle that marks the watched one. |
| A jelly steers only by what touches it | A speck or another jelly that's really more than 0.8 mm away makes no difference to how a jelly moves, however many there are. Unless it's limp, a jelly chooses a stroke every 0.6 seconds, and with nothing touching it, it swims ahead. | Where it takes the glass to be, which way it turns, and how a neighbor pushes it. |
| A jelly swims with its paddles | Its own speed and its rate of turn are in proportion to the paddles that are intact and beating. One that's limp, or has none left, neither swims nor turns by itself. | Which rows beat in which stroke, and how the water carries and tumbles it. |
| Every speck is floating, eaten or filtered out | The three counts add up to what was released that day. The eaten count equals the jellies' meals, with those of any that was rehomed or swapped. On its turn to eat, a jelly takes one speck exactly when it's hungry and there's one within its mouth's reach. The filter takes exactly the specks at the drain. Each night's diary entry accounts for all of that day's food. | That its mouth reaches no further than its circle, so that it eats only what it touches. That every jelly gets a turn in each step, and that a speck is lost in no other way. How wide the drain is, and that the page shows the counts and draws each speck. |
| A day has one feeding by hand at most, and eight pinches in all | A feeding by hand goes ahead exactly when today's is unused, the jelly is there and isn't full, and a pinch is left. It then uses up today's and one pinch, and adds thirty specks at rest. It changes no jelly, inlet or other speck, and a refusal changes nothing. A reason for refusing is always true. An inlet gives no ninth pinch. Either night brings the feeding by hand back, and drifting, other feeding, rehoming and swapping don't. | Where the cloud is, and that it fills Dot or Opal in a new tank nine times in ten. The close-up's words, and that it does nothing in the dark. That both limits hold across reloads and windows, and what a new tank or an old save starts with. |
| A row shimmers only where it's intact and beating | A rainbow is drawn only for a paddle that's intact and whose row is beating, and there are as many rainbows as such paddles. A limp jelly has none. | Where each paddle lies, and what reaches the canvas. Every paddle is read back in every stroke, for an adult, a hatchling and a gooseberry, and for the adult in the dark, with tears that no other row lies over. That the colors move. |
| Jellies tear against the glass and the drain | While the tank runs, a jelly is knocked exactly when it's touching the glass and has had five seconds since its last knock. That leaves it limp. A whole jelly tears two paddles, or four on the drain, and a torn one no more than that. Nothing else changes its paddles as it moves. | Which paddles tear, and how deeply. That a torn jelly tears again just where a whole one would. |
| Healthy jellies lengthen and multiply, and rows mend | At lights out, each jelly grows, shrinks and spawns by the numbers above, and every tear gets one night nearer to whole. Each parent has one whole, 12 mm hatchling of its own species while there's room, in the order above, so the species with fewer jellies never loses a place to the other. The parents that are counted as ready to spawn are exactly those that would get a hatchling. No jelly is lost. | That the tank holds twelve, where the jellies wake up, and the diary's news of them. That the close-up says "ready to spawn" for those parents, and "no room" for the rest. |
| Time away is one night, and does no harm | After an hour or more, the tank passes exactly one night. A thriving jelly grows and spawns as at lights out, and any other only mends. None shrinks, and an adult's run of thriving nights ends only when it's due to spawn. A shorter time leaves the tank as it was. | That the page notes when you're there, with one tab or two. |
| The forecast is for your own jellies | Its trial starts with your inlets, no food, and an exact copy of each of your jellies, but hungry. Every step of a trial or of the tank is the same length. It feeds nobody by hand. The advice isn't "This suits everyone" if any of them was knocked or ate nothing in the trial. That's no promise about the real tank, where a jelly can still tear within the two minutes. | That its first 30 seconds match the unfed tank's, and that the tank moves smoothly. That the trial runs for two minutes, and that the verdicts and the names match it. When it's worked out afresh, and that it changes nothing in the real tank. That the advice on gooseberries leads to a good setting in a young tank, and doesn't ask for the one that's made. Whether its guess helps isn't checked. |
| A close-up says that food will make a jelly thrive only if it would | Its remark ends "to thrive" only for a jelly that isn't thriving, and would be if it were full. It says "too torn to grow tonight" exactly when more than six paddles are torn, and "Will shrink" exactly when lights out would shrink it. | How many specks it asks for, and that the page shows the watched jelly's remark. |
| A paused window takes back no meal or tear | A step always puts a copy of the tank further on than it was. One that has seen more of your deeds is always further on. | That meals, tears and pauses are saved at once, and that a window catches up before it acts and never saves over a copy that's further on. That Lights out passes a night only for the tank and the day that it was chosen on. |
| A letter is taken up once at most, and only with a jelly that fits | A letter waits from day 4, unless one was answered that day. A swap goes ahead exactly when that very letter is waiting and the jelly fits the table above, and otherwise changes nothing. Accepting or declining uses the letter up, and a night neither brings it back nor takes a waiting one away. | The letters' order and words, that the page names who fits and says why it refused, and that a second window's yes is refused. |
| In a swap, that jelly alone leaves, and exactly one comes | The others, the inlets and the food stay as they were. The newcomer is last in the roster, in the middle and hungry, with the next name and no thriving nights. Neither drifting nor a night changes a jelly's species, or whether it came by swap. That day's diary entry records the swap. | The newcomer's species, size and tears, and the diary's words. |

It's also proved that rehoming, swapping and Start over each wait for a yes, and that rehoming takes just one
jelly. Drifting, feeding, rehoming and nights leave the inlets as they were, and a night keeps the diary's
latest 29 entries beside its own. It isn't proved that the jelly that leaves is the one that you were asked
about, or that nothing but Start over can replace your tank.

The proofs are about calls that return, and assume that Stet's page runtime behaves as its model says.
They can't follow a sine, which is why the mouth's reach, the glass's nearest point, and the places of the
paddles and the cloud are left to tests.

A save is checked as it's read, and refused if its food doesn't add up, something in it is outside the
glass, or a gooseberry is over 30 mm. That the page's own saves and older ones read back is only tested.
So are how jellies and food drift, the layout, dragging and the keys, and that scrolling changes no inlet,
which was tried with Chromium's emulated touch. The water is a smooth formula, and not a fluid simulation.

## The code

Everything is in site/src.

- `rules/` has no vars or views. Start at `tank.stet` and its parts in `tank/`, and then `jelly.stet`
  and `current.stet`. Their `spec` functions say again what the code has to do, and are kept apart from it on purpose. The letters
  are in `letters.stet`, and `aquarium.stet` answers them.
- `paint/` draws on the canvas, starting from `scene.stet`.
- `store.stet` holds the aquarium and saves it. `keeper.stet` has the keeper's deeds, `night.stet` and
  `news.stet` end the day, and `clock.stet` runs the frames.
- `app.stet`, `stage.stet`, `handles.stet` and `panels/` are the views.

The page uses Stet's look, icons, tabs, dialogs, toasts, tooltips and shortcuts. It leaves out
extra/data_table, since the roster is at most twelve buttons that pick a jelly, with no columns to sort
or filter.
