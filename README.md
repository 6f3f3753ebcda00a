# A Tank Without Corners

A round aquarium of comb jellies, drawn on a canvas. You tune three slow inlets so that the jellies
stay off the glass and still drift through their food. It's a web page written in Stet, whose pages
are experimental, and it has only been tried in Chromium.

    stet run --watch    # serves it at http://127.0.0.1:8080
    stet test           # needs Node 22.15 or later, and Chromium
    stet prove
    stet release        # writes the site to site/dist

## How to use it

1. **Aim the inlets.** Drag a letter round the rim, and its ring to set the aim and flow, or use the
   sliders. Adults swing wide and sink, hatchlings rise and slip into an eddy's eye, and food creeps
   out toward the drain. The forecast tries your setting on typical animals, and can draw their paths.
2. **Release food** from the chosen inlet. There are eight pinches of thirty specks a day.
3. **Turn the lights out.** Overnight, jellies grow, mend and spawn, and the diary says who did.

The Guide button explains more, and lists the keys. The tank is saved in your browser.

## What the brief left open

- The glass tears two paddles at a knock, and the drain four. A tear mends in two to four nights.
- A jelly thrives if it's full and has at most six torn paddles. It then grows 3 mm in the night, up
  to 72 mm, or 6 mm if it's a hatchling. It's an adult from 36 mm.
- An adult spawns on every second thriving night in a row. The tank holds twelve, and a full tank can
  send one jelly to a new home.
- A jelly that ate nothing shrinks by 1 mm, down to 12 mm. None dies.
- The tank stands still while the page is closed or hidden. Being away for an hour or more passes
  one night, however long it was. If you hadn't fed them yet that day, they only mend.
- Food that's still floating at night is filtered out. The pale streaks are silt, and aren't food.

## Its rules, and how they're checked

| Rule | Proved | Only tested |
|-|-|-|
| Currents never carry anything through the glass | Every jelly and speck, taken as a circle, is wholly inside the glass at all times, and a step leaves each mote of silt inside it. | The current itself only slides along the glass, and nothing jumps about. A jelly's paddles lie within its circle. |
| A jelly steers only by what touches it | Something that isn't touching a jelly makes no difference to the stroke that it chooses, and with nothing touching, it swims ahead. | Which way it turns, and that something out of reach doesn't move it in any other way. |
| Every speck is floating, eaten or filtered out | The three counts add up to what was released that day. The eaten count equals the jellies' meals, with those of any that was rehomed. A diary entry accounts for all of its day's food. | That the specks filtered by day are the ones at the drain, and that the page shows the counts and draws each speck. |
| A row shimmers only where it's intact and beating | In the list of paddles that the painter is given, one shimmers exactly when it's intact and its row is beating. A limp jelly has none that do. | The painting, by reading pixels back. |
| Jellies tear against the glass and the drain | As a jelly moves, its paddles change only if it's touching the glass, which has the drain in it. | Which paddles tear, and that they do. |
| Healthy jellies lengthen and multiply, and rows mend | At lights out, a jelly grows exactly when it's full, nearly whole and not yet full size, and every tear gets one night nearer to whole. Only full, nearly whole adults spawn. No jelly is lost. | How much they grow, which nights they spawn on, and mending while you're away. |

It's also proved that time away counts as one day at most, and that the page rehomes a jelly or starts
over only after a yes. The proofs assume that Stet's page runtime behaves as its model says.

How the three kinds drift, the forecast, dragging, the keys, saving and two tabs at once are only
tested. That the flesh and tentacles are drawn within a jelly's circle was only looked at. The water is
a smooth formula, and not a fluid simulation.

## The code

Everything is in site/src.

- `rules/` has no vars or views. Start at `tank.stet`, and then `jelly.stet` and `current.stet`.
- `paint/` draws on the canvas, starting from `scene.stet`.
- `keeper.stet` holds the aquarium and saves it, and `clock.stet` runs the frames.
- `app.stet`, `stage.stet`, `handles.stet` and `panels/` are the views.

The page uses Stet's look, icons, tabs, dialogs, toasts, tooltips and shortcuts. It leaves out
extra/data_table, since the roster is at most twelve buttons that pick a jelly, with no columns to sort
or filter.
