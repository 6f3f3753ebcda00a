# A Tank Without Corners

This is a web page on which you keep comb jellies in a round aquarium. You tune three slow inlets so
that the jellies stay off the glass and still drift through their food. Day by day, they grow, mend and
multiply.

## Running it

The page is written in Stet, whose pages are experimental, and it has only been tried in Chromium.

    stet run --watch    # serves it at http://127.0.0.1:8080
    stet test           # needs Node 22.15 or later, and Chromium
    stet prove
    stet release        # writes the site to site/dist

## What is proved, and what is only tested

It's proved that nothing passes through the glass, that a jelly steers only by what touches it, that
every speck of food is counted, and that a paddle shimmers only if it's intact and beating. So is every
other rule below that ends in *(proved)*. The rest have no proof, and each subject says where tests take
over.

The proofs are about one window's copy of the tank, and hold for both species. They cover calls that
return, and assume that Stet's page runtime behaves as its model says. It's only tested that each button
acts on the right jelly, that the page shows what the rules work out, and that the tank is saved and
shared between windows. The layout, dragging and the keys are only tested too.

## A first day

1. Press P to pause. Then click **Guide**, **Start a new tank** and **Start over**, which replaces your
   tank with one where nothing has drifted. The forecast says that adults "drift through the food", but
   hatchlings are "stranded in the middle".
2. Choose A, B and C in turn. Set each one's Flow to 5, and their Aims to 70° clockwise, 70° clockwise
   and 20° counterclockwise. With C still chosen, the forecast says "This suits everyone".
3. Click **Real time**. Click **Release a pinch from C** every 15 seconds, until the page says "5 of 5
   fed". That takes a minute or two, as luck has it.
4. Click **Lights out**. The news is "Good morning. Iris hatched. Opal, Prism, Pip and Dot grew. 3
   paddles mended." Wisp came with nine torn paddles, which is too many to grow.

The Guide explains more, and lists the keys.

## The rules

### The water and the inlets

- You drag a letter round the rim to move its inlet, and its ring to set the aim and flow, or you use
  the sliders. In a short, wide window the tank stays in view, and the controls scroll beside it.
- Scrolling never changes an inlet. A finger sets a slider once it lifts or has gone 20 pixels sideways,
  and a drag that the browser interrupts is undone.
- Drifting, feeding, rehoming, swapping and nights leave the inlets as they were. *(proved)*
- The water is a smooth formula, and not a fluid simulation. The pale streaks in it are silt, and aren't
  food.
- Adults swing wide and sink, hatchlings rise and slip into an eddy's eye, and food creeps out toward
  the drain. Gooseberries float up to the drain, and need a sweep of water past it.
- Every jelly and speck, taken as a circle, is always wholly inside the glass, and a step leaves each
  mote of silt inside it. *(proved)*
- The tank takes ten steps to a second of its time, at either pace and any frame rate. Between steps,
  jellies and food are drawn on their way to the next. A paused tank is drawn at its last step.

It's only tested how things drift, that the current only slides along the glass, that silt starts
inside, and that nothing jumps about. Touch has only been tried in Chromium's emulation.

### Swimming and tearing

- A jelly touches things as a circle that's as wide as its body and any tentacles. Those reach 11 mm
  past a lobed hatchling, and 15 mm past a gooseberry of any size. *(proved)*
- The glass can therefore tear one that's side on, with water still showing between them. The watched
  jelly is marked with its circle.
- Things touch when they're within 0.8 mm. A jelly feels and eats a speck by the speck's middle.
- A speck or another jelly that's more than 0.8 mm away makes no difference to how a jelly moves,
  however many there are. *(proved)*
- Unless it's limp, a jelly chooses a stroke every 0.6 seconds, and swims ahead if nothing touches
  it. *(proved)*
- It swims and turns in proportion to the paddles that are intact and beating, so it does neither if
  it's limp or has none left. *(proved)*
- A rainbow is drawn only for a paddle that's intact and beating, and there are as many rainbows as such
  paddles. *(proved)*
- A jelly turns by resting one side's rows. Its body is clear, so an intact row's light may show through
  where that row crosses a torn one.
- While the tank runs, a jelly is knocked exactly when it touches the glass and has had five seconds
  since its last knock. That leaves it limp. *(proved)*
- A knock tears two paddles of a whole jelly, or four on the drain, and no more than that of a torn one.
  Nothing else changes its paddles as it moves. *(proved)*
- It stays limp for a second and a half, and a tear mends in two to four nights.
- A jelly that's on the glass at lights out can be knocked again as it wakes.

The proofs can't follow a sine, so it's only tested where a jelly takes the glass to be, and where each
paddle lies. So are which way it turns, which rows beat, how the water and its neighbors move it, and
which paddles tear and how deeply, even if it's torn already. No proof covers the canvas itself, so
tests read every paddle back from it, in every stroke, for each kind of jelly and for an adult in the
dark, with tears that no other row lies over. They also check that the colors move, and that a jelly is
drawn within its circle.

### Food

- There are eight pinches of thirty specks a day, which come from the chosen inlet. Once a day, one of
  them can go by hand to the jelly that you're watching.
- Every speck is floating, eaten or filtered out, and those counts add up to what was released that day.
  The eaten count equals the jellies' meals, with those of any that was rehomed or swapped. *(proved)*
- On its turn to eat, a jelly takes one speck exactly when it's hungry and there's one within its
  mouth's reach. The filter takes exactly the specks at the drain, and whatever still floats at
  night. *(proved)*
- Each jelly has one turn in a step, so it eats at most one speck in each. A gooseberry fishes with its
  whole circle, at every size.
- A close-up offers "Feed Dot by hand", even while paused. It doesn't ask first, and does nothing while
  the lights are out.
- A feeding by hand goes ahead exactly when today's is unused, the jelly is there and isn't full, and a
  pinch is left. It uses up today's and one pinch, and adds thirty specks at rest. It changes no jelly
  or other speck, and a refusal changes nothing. *(proved)*
- Otherwise the close-up gives the first reason that applies: today's is used, the jelly is full, or no
  pinch is left.
- The specks make a cloud 40 mm across, centered on the edge of the jelly's circle, straight ahead of
  its mouth. Any that would be outside the glass lie against it. They're ordinary food, and a neighbor
  may take some.
- Either kind of night brings the feeding by hand back, and drifting, other feeding, rehoming and
  swapping don't. *(proved)*
- A new tank starts with it unused. A reload or another window brings back neither it nor a pinch.

It's proved that there's no ninth pinch, and that a reason for refusing is true. It's only tested that a
mouth reaches no further than its jelly's circle, that every jelly gets its turn, and that a speck is
lost in no other way. So are the drain's width, that each speck is drawn, and that both daily limits
hold across reloads and windows. Tests also check the cloud's place, and that it fills Dot or Opal in a
new tank nine times in ten.

### Nights

| Kind | Is full on | Grows in a night | Length |
|-|-|-|-|
| Lobed hatchling | 4 specks | 6 mm | It's an adult from 36 mm. |
| Lobed adult | 10 specks | 3 mm | It grows to 72 mm. |
| Gooseberry | 6 specks | 3 mm | It's an adult from 21 mm, and grows to 30. |

- A jelly thrives if it's full and has at most six torn paddles, and then it grows as the table says.
  Every tear gets one night nearer to whole, and no jelly dies. *(proved)*
- At lights out, a jelly that ate nothing shrinks by 1 mm, down to 12 mm, and one that isn't thriving
  loses its run of thriving nights. *(proved)*
- A 36 mm adult that shrinks is a hatchling again, and can come of age twice.
- An adult is due to spawn on every second thriving night in a row. It has one whole, 12 mm hatchling of
  its own species if there's room, and starts its run afresh even if there isn't. *(proved)*
- Parents of the species with fewer jellies that evening spawn first, so it never loses a place to the
  other. With equal numbers, and within a species, the roster's order decides. *(proved)*
- The diary's entry for a day accounts for all of its food and any swap, and the 29 entries before it
  are kept. *(proved)*
- Lights out passes the night after two seconds, or at once if you leave the page before then, and only
  for the tank and the day that it was chosen on. Starting over in any window calls it off, and the
  lights come back on.
- Only the window where the lights were turned out goes dark.
- The tank stands still while the page is closed or hidden.
- An hour or more away passes exactly one night, and a shorter time passes none. A thriving jelly grows
  and spawns as at lights out. Any other only mends, and keeps its length and its run. *(proved)*

It's only tested where the jellies wake up, that the diary says who grew, mended and spawned, and that
the page notes when you're there, with one window or two.

### What a close-up says of tonight

- Its remark ends "to thrive" only for a jelly that isn't thriving, and would be if it were full. It
  says "Will shrink" exactly when lights out would shrink it. *(proved)*
- It says "too torn to grow tonight" exactly when more than six paddles are torn, however much the jelly
  has eaten, and even if it would shrink. *(proved)*
- A jelly that's too torn to grow can still be fed by hand.
- It says "ready to spawn" only if that jelly would get a hatchling were the night to come now. If it's
  due but would miss out, it says that there's no room for its young.

It's proved which parents would get a hatchling. It's only tested that their close-ups say so, and how
many specks a close-up asks for.

### Letters, swaps and rehoming

Other aquariums write to offer swaps. The letters come in this order, round and round, and each wants a
jelly with no torn paddle.

| Wants | Sends |
|-|-|
| A lobed jelly of 60 mm or more | A whole 24 mm gooseberry |
| A lobed hatchling of 24 mm or more | A whole 18 mm gooseberry |
| A 30 mm gooseberry | A whole 18 mm lobed hatchling |
| A gooseberry that hatched in this tank | A 48 mm lobed adult with 16 torn paddles, four nights from whole |

- From the morning of day 4, one letter waits at a time, and never lapses. Accepting or declining uses
  it up, and the next comes after the next night, of either kind. *(proved)*
- The Letters tab shows the letter, who fits it and how many swaps you've made. A close-up offers the
  swap, or says what the jelly lacks. The morning's news says if a letter is waiting.
- Swapping, rehoming and Start over each wait for a yes. *(proved)*
- Declining doesn't ask first, since the letter comes round again.
- A swap goes ahead exactly when that very letter is still waiting and the jelly still fits, even in a
  full tank. Otherwise nothing changes. *(proved)*
- That jelly alone leaves, and the food stays as it was. The newcomer takes the next name, joins the end
  of the roster, and starts in the middle, hungry, with no thriving nights. *(proved)*
- A swap is judged at the yes. The close-up then turns to the newcomer, or the page says why nothing
  happened. That day's diary entry says who left and who came.
- Neither drifting nor a night changes a jelly's species, or whether it came by swap. *(proved)*
- The tank holds twelve, and a full one can send one jelly to a new home.
- A new tank starts the letters and the count of swaps again.

It's proved that rehoming takes just one jelly. It isn't proved that the jelly that leaves is the one
that you were asked about, or that nothing but Start over can replace your tank. It's only tested that
the tank holds twelve, and that a second window's yes is refused. So are the letters' order and words,
and the newcomer's species, size and tears.

### The forecast

- The forecast tries your inlets on a copy of the tank for two minutes. It's worked out afresh when the
  page opens, when an inlet or the choice of inlet changes, and after a night, a rehoming, a swap or a
  new tank. Drifting and feeding don't change it, and it changes nothing in the real tank.
- Its trial starts with your inlets, no food, and an exact copy of each of your jellies, but hungry. It
  takes steps of the same length as the tank's, and feeds nobody by hand. *(proved)*
- It has four pinches of its own from the chosen inlet, whatever you've fed today, and the first is at
  30 seconds. So with no food in the water, it knocks until then just those that the tank would.
- After that it's only a guide, since where each speck goes is partly luck. A knock can come after its
  two minutes, or within them with other feeding. That's likely in a crowd of full-grown adults, where
  one jostle changes every path.
- It can draw the jellies' paths, from where they were when it was worked out. Green hatching shows
  where its food goes, since only real food is amber.
- Its three kinds are lobed adults, lobed hatchlings, and gooseberries of any age. A kind "scrapes the
  glass" if any of them is knocked, and those are named. Otherwise it "drifts through the food" if each
  of them ate, and together they had half of a day's meals.
- The advice isn't "This suits everyone" if any jelly was knocked or ate nothing in the
  trial. *(proved)*
- A kind that's absent has no bearing on the advice. If gooseberries scrape, the advice is about them
  first.
- For gooseberries that scrape or miss the food, it advises flow 5, with the lowest inlet aimed at -25
  and the others at 80. With the inlets at their first places, that's aim/flow **A 80/5, B -25/5 and C
  80/5, feeding from B**, which suits all three kinds in a young tank.
- If that's set already, whichever inlet is chosen, it suggests easing the lowest to flow 3, or for
  hungry ones feeding from another inlet. That's only a guess, and nothing checks that it helps. If it
  doesn't, the first advice comes back, and you may have to find a setting of your own.

It's only tested that the trial lasts two minutes, that its first 30 seconds match the unfed tank's, and
that the verdicts and the names match it. So are when it's worked out, and the advice on gooseberries.

### Saves and windows

- The tank is saved in your browser, and every window shows the same one. A reload forgets the choice of
  inlet, and Pause.
- What you do, each meal and each tear are saved at once. So is a pause, after which the paused windows
  match.
- A step always puts a copy of the tank further on, and one that has seen more of your deeds is always
  further on. *(proved)*
- A window catches up before it acts, and never saves over a copy that's further on. Such a copy
  replaces its whole tank, so a paused window takes back no meal or tear.
- Two windows that are both running each move their own copy, and keep to whichever is further on, so
  the jellies can jump. If both copies have a meal or a tear in the same instant, one of those is lost.
- A browser has no lock on its storage. So what you do in one window can still undo a deed, a meal or a
  tear that came in another within a few milliseconds of it.
- A save is refused if its food doesn't add up, something in it is outside the glass, or a gooseberry is
  over 30 mm. A refused save isn't offered back.
- A save from before there were letters has the first one waiting from day 4, and one from before there
  was feeding by hand has today's unused.

Saving, catching up, and reading back the page's own saves and older ones are only tested.

## The code

Everything is in site/src, and a file's tests are beside it.

- `rules/` has no vars or views. Its `spec` functions say again what the code has to do, and are kept
  apart from it on purpose.
  - Start at `tank.stet` and its parts in `tank/`, and then `jelly.stet` and `current.stet`.
  - `condition.stet` decides what a night does to one jelly.
  - `aquarium.stet` has all that's saved, and answers the letters in `letters.stet`.
  - `forecast.stet` says what a forecast is, `trial.stet` works it out, and `advice.stet` words its
    advice.
  - `gesture.stet` decides when a slider's value counts.
- `store.stet` holds the aquarium, saves it and shares it between windows. No other file can change it.
- `keeper.stet` has the keeper's deeds. A new one goes through `store.change` or `store.attempt`, and
  gets a row in `deeds.tests`. `partings.stet` asks before those that can't be undone.
- `night.stet` passes the night, `news.stet` tells the morning's news, and `clock.stet` runs the frames.
- `paint/` draws on the canvas, starting from `scene.stet`.
- `app.stet`, `stage.stet`, `handles.stet` and `panels/` are the views, and `commands.stet` has the
  keys.
- The tests share `helpers.tests` for the page, and `rules/samples.tests` for inlets, jellies and tanks.
  `first_day.tests` plays the first day above, and `windows.tests` plays two windows against each other.

The page uses Stet's look, icons, tabs, dialogs, toasts, tooltips and shortcuts. It leaves out
extra/data_table, since the roster is at most twelve buttons that pick a jelly, with no columns to sort
or filter.
