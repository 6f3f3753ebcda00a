# Reviews

Bugs 1 to 4 below have been fixed, and a badly torn jelly no longer says that food will make it thrive.
The advice for a grown tank now has a second thing to try, and Lights out catches up with a swap that it
missed. The other questions stand.

## 2027-01-09, after feeding by hand

I read all of the code, and used the page in Chromium on the real clock, in one window and in two. I tried
feeding by hand twice, a ninth pinch, reloading in the dark, coming Back to a page after a swap elsewhere,
three days away, who spawns first after either night, saves that break a rule, full storage, and keys in
a dialog. I also compared the forecast with the tank at 60 frames a second, on some thousands of settings.
What isn't listed below behaved as README.md says.

### Bugs, worst first

Each was seen in Chromium, starting from a new tank that was paused at once.

**1. A second window takes back a jelly's meals, and the jelly then shrinks.**
- Input: have two windows side by side, both paused. In the first, feed Opal by hand, run at Real time for
  a second and a half, and pause. Opal has eaten 10 of 10, and "is ready to spawn". Close the second window,
  and turn the lights out in the first.
- Right: Opal grows to 69 mm and Iris hatches, as happens with one window. README.md says that every window
  shows the same tank, and that only acting in both at the same instant can lose anything.
- Seen: five seconds after the pause, the second window still had Opal at 0 of 10. When it closed, the first
  went from 10 eaten back to 0, with no warning. In the night Opal "went hungry and shrank" to 65 mm, and
  nothing hatched. It ends the same way if both windows are just left for a minute before Lights out, or if
  the lights are turned out in the second.

**2. The forecast says "This suits everyone", and Opal tears 23 seconds later.**
- Input: set aim/flow to A 40/8, B 50/7 and C -10/6, and choose C. Read the forecast, and run at Real time
  with no food.
- Right: adults "scrape the glass", and Opal is named. README.md allows for a knock that comes after the two
  minutes or with other feeding. This is neither, since the trial has no food in its first 30 seconds either.
  The owner called the same symptom a fault in the ticket "Forecast for my own jellies".
- Seen: both kinds "drift through the food", and "This suits everyone". Opal had two torn paddles after
  23 seconds, and also at four times the pace. With A 30/6, B 45/5 and C -15/6, it's after 43 seconds.
- How often: of 179 random settings that it praised for a new tank, 6 tore a jelly within the two minutes
  when the rules were run at 60 frames a second, with the trial's own times for feeding. With no food, 12 did.

**3. A new tank loses its first day to the old tank's night.** This needs two clicks within two seconds.
- Input: with two windows on day 1, open "Start a new tank?" in the second. Turn the lights out in the first,
  and click Start over in the second while they fade.
- Right: a new tank on day 1, with jellies of 66, 57, 48, 24 and 18 mm. Nobody turned its lights out.
- Seen: the new tank is on day 2, and all five have shrunk, to 65, 56, 47, 23 and 17 mm.

### For the owner to decide

- **Should a badly torn jelly say that food will make it thrive?** On day 1, Wisp has nine torn paddles. Fed by
  hand, it says "Needs 1 more speck to thrive", and after that speck, "Fed, but too torn to grow tonight".
  So the day's one feeding by hand can be spent on a promise that food can't keep.
- **Should the dark be in every window?** While the lights fade in one, another can still feed by hand. Its own
  Lights out, about two seconds after the first, passes a second night, and everyone shrinks twice.
- **Is the advice enough for a grown tank?** With README.md's setting, eight 72 mm adults and four gooseberries
  had a knock within two minutes in 36 of 40 unfed tries. The forecast praised 4 of the 40, and 3 of those tore.
  About one in ten of the other settings that I tried was safe for five minutes, so there are some to find.
- **Should the choice of inlet be saved?** After a reload, food comes from A again, though README.md's setting
  needs it from B.
- **Can a deed be lost without a word?** A pinch from an inlet in one window, and one by hand in another in the
  same millisecond, counted as one in 3 of 3 tries, as README.md warns. Neither daily limit was broken. Lights
  out also passed no night in a window that had missed another's swap, but I could only make it miss one in a test.
- **Should a refused save be offered back?** The page says that it couldn't be read, and saves a new tank in its
  place. The old text stays in storage as "aquarium.unread", but the page has no way to get it. I found no way
  to make the page write such a save.

## 2027-01-09, a second look

I read all of the code, and used the built page in Chromium where the review above hadn't. I tried touch,
dragging out of the window, double clicks, held and modified keys, picking jellies in a crowd, and fifteen
window sizes. I tried blocked storage, quitting the browser in the dark, a tab that was hidden, frozen or left
by a link during an hour's play in another (on a shifted clock), and a tab of the page from before letters,
left open beside this one. On the rules alone, I ran three sixteen-day games with swaps, left three settings
for half an hour each, and followed the advice on gooseberries late, and with the inlets moved. What isn't
listed below behaved as README.md says. The code hasn't changed, so bugs 1 to 3 are still open.

### Bugs

**4. On a phone, scrolling the page changes an inlet, and a jelly then tears.**
- Input: open a new tank at 390 by 760 with a touch screen, at Real time. Scroll until the sliders show. Put a
  finger on the Aim slider's line, 40 pixels from the screen's left edge, and swipe straight up to scroll on.
- Right: the page scrolls, and A stays at 45° clockwise. The keeper didn't aim anything, and with the first
  inlets nobody is knocked in half an hour.
- Seen: the page scrolled, and A jumped to 73° counterclockwise. That was saved, and nothing offers the old
  setting back. The forecast changed to "Pip would be knocked", and 76 seconds later Pip had four torn paddles,
  in both of two runs. The same swipe on Flow shut A, and on Place it moved A from 60° to 275°.
- How often: in every swipe that began on a slider. The three span the screen, between the tank and Lights out,
  Pause and the close-up, so a keeper scrolls past them every day. This was Chromium's emulated touch, and not
  a real phone. A bare slider does the same there.

### For the owner to decide

- **Should Decline slide into the place of "Offer Opal"?** Pass three unfed nights in a paused new tank, set
  every inlet to 70/10, open Letters and run. Opal tears after two seconds, its button goes, and Decline takes
  that spot. A click there, meant for the offer, declined the letter without asking, and it's then at least
  four nights away. It needs the knock to come just before the click.
- **Should an adult turn back into a hatchling?** A hatchling that never shrinks comes of age at exactly 36 mm.
  One unfed night then makes it a "35 mm hatchling", which has tentacles again and fits letter 2. The diary says
  only that it shrank, and after its next good night says "came of age" a second time. README.md's numbers allow it.
- **Should a night end a jelly's five safe seconds?** I paused just after a knock, and turned the lights out.
  The jelly woke on the glass, and was knocked again within a fifth of a second of running. That undid the
  night's mending, from "2 nights to mend" back to 3.
- **Should Pause outlast a reload?** A paused tank comes back running, even on a setting that was only being tried.
- **Should A, B and C work while a slider is held?** Pressing C while dragging A's Place moved C from 300° to 73°.
- **Should the tank have a least size?** At 342 by 192, which is 1366 by 768 zoomed to 400%, it's 23 pixels across.
  At every other size that I tried it was at least 249, and every button and slider could be reached at all of them.
