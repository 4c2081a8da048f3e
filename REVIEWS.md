# Reviews

## 2027-01-09, at fec2a5c

I found one bug. It's in the page's gestures, and not in the lake's rules.

### Bug: a pinch on the nest doesn't zoom, but pulls a stem and takes Undo's place

**Input.** On a touch screen of 390 by 800, open the page. Places are pixels on the picture.

1. Drag a finger from (195, 270) to (385, 400), hold it for 1.5 seconds, and let go. The notebook
   goes from 166 stems in the nest and 4 adrift to 165 and 5.
2. Pinch to look closer. Put two fingers on the nest together, at (170, 265) and (220, 235), spread
   them to (50, 337) and (340, 163) over 0.8 seconds, and lift them.
3. Tap Undo.

**The right answer.** Step 2 zooms in and leaves the nest alone. Step 3 takes back step 1, so the
notebook reads 166 and 4. README.md says "zoom with the wheel or a pinch", with no limit on where,
and that looking around doesn't count for Undo. The nest is the thing that a watcher would pinch.

**What it did.** The view didn't zoom. The first finger dragged a second stem, and Undo went back
only to the start of the pinch. A moment later the notebook read 164 and 6, and Undo was disabled, so
the first pull couldn't be taken back. With "Press the rim", a pinch there pressed the rim, put her
off her eggs and enabled Undo. A pinch that began on open water did zoom.

A test asks that a second finger not drop a stem that has been held for three seconds. That's fair,
and isn't this case.

### For the owner to decide

These follow from rules or gaps that README.md gives, so I don't count them as bugs. Both egg cases
leave seed 2 alone for 65 seconds, and then pull the floor's stems in turn from stem 0. Each is held
halfway along its last segment, and drawn for 2.5 seconds toward a point 100 cm out on that end's
side and 10 cm above the lake. Half a second passes between pulls.

1. **Should she mend a floor?** After heavy pulling, an egg can go under and die minutes after you've
   let go, in a calm lake. With 23 pulls, which end at 134 seconds, all three eggs stay dry for the
   next minute. At 374 seconds all 170 stems are in the nest, but the third egg is awash in the cup
   at 14.7 °C, and by 434 it's dead. Of 85 nests that I handled roughly, 13 ended with a dead egg
   below the lake's level in the cup. A reader of "Left alone, the nest keeps its eggs dry" wouldn't
   expect that.
2. **Should a chilling stray egg come before stems?** With 20 pulls, which end at 125 seconds, the
   third egg lies dry, 9.5 cm from the middle, at 31.1 °C. She goes on fetching stems, and it's dead
   by 245 seconds. She brings it in after that.
3. **Should a bare click replace the pull that Undo goes back to?** Pull a stem out, and click another
   without moving. Undo then leaves the first one adrift, and can't go further.
4. **Should the slider show the lake's own depth after an Undo?** Move it to 80 cm and press at once.
   After an Undo it reads 80 cm, with the lake still to rise from 42. The ticket says that it shows
   the depth that the lake had.

### What I tried

In a native build of the lake's code:

- 600 new nests for 20 seconds, and 16 until they hatched. No egg got wet, and the 16 each had three
  chicks aboard a few seconds after six minutes.
- 50 nests under eight wakes in a row, or eight swings of the slider between 80 and 30 cm. No egg got
  wet.
- 85 nests with up to 25 random drags and presses, 11 with chicks and up to 160 drags, and 100 with a
  hand held still for 70 seconds. Nothing panicked, she never stuck at an errand, and no chick took 20
  seconds to get back aboard. All 96 that were dragged got back to 170 stems.

In Chromium, by mouse, touch and keys: Undo just before and after a new nest, the slider or another
pull; 60 new nests in a row, with no leak; hiding the tab during a pull; a phone's screen both ways
up; and 60 random steps. I didn't try a lake of only rotten stems, which the page can't make, and
never saw an egg stay pinned.

For the proofs, I made six slips at once in a scratch copy, and `stet prove` still passed. The
committed code has none of them, but README.md's words covered them all:

- Each frame calls every egg dry.
- The egg's rules are told that a lost egg is only awash.
- She's always told that she has a cold egg.
- She drops an egg partway through a try.
- She raises an egg when she should set it down.
- She forgets where she found an egg.

## 2027-01-09, at 9d1adea

I looked where the review above didn't, and found no new bug. The code hasn't changed since then, so
its pinch bug and its four questions are still open.

### For the owner to decide

Each case first leaves seed 1 alone for 65 seconds. Pixels are those of a window of 1280 by 800.

1. **Should strays that have drifted against the nest count as in it?** Take the highest stem inside
   the reeds by its middle, draw it straight outward for 2 seconds toward 75 cm out and 10 cm above
   the lake, and wait half a second. Do that 150 times. Only 80 stems are then inside the reeds, but
   the count is 167 in the nest and none adrift, since the strays form a raft that touches the nest.
   In the next five minutes "In the nest" jumps by over 40 some thirty times, as from 167 to 87 and
   back two seconds later. That follows README.md's rule, but she fetches those same stems as strays.
2. **Should a press land on the stem that's pointed at?** Choose "Press the rim", lower the view as
   far as it goes, and hold (472, 404), on top of the near rim, for 2 seconds. The hand comes down in
   the cup instead. All three eggs are awash, and no part of the rim is less than 3 cm high. A press
   16 pixels lower, on the rim's side, does put the rim under.
3. **Should the view follow the nest when it's zoomed in?** Raise the lake to 80 cm, lower the view,
   and zoom right in. The nest is at the picture's top edge with her head cut off, and there's no way
   to pan.

### What I tried

In a native build of the lake's code, at depths of 30, 42 and 80 cm:

- 200 new nests left alone until they hatched, and four more for two hours. No egg got wet, every
  nest had its third chick at six minutes, and the four kept all 170 stems.
- 12 nests pulled apart stem by stem, six pressed for five minutes, and six stirred by a circling
  press for two. Half had chicks, and none of those jumped or took 20 seconds to get aboard. All 12
  were back to 170 stems within half an hour. A circling press can keep her from laying a patch.
- 90 nests with two dozen stems lifted high and dropped, through the page's gesture code. In a third,
  any rescue met a wake or a change of depth. She lost no egg by rescuing it, and left none astray
  for much over a minute with nothing to fetch.
- Hanging a stem on the reeds, out of her reach, by 3,600 drops and by draining 160 nests from 80 to
  30 cm. None stayed up there.

In Chromium, with the built site:

- Two nests wrecked by mouse, and watched as she began again. In 7,600 readings of the notebook, the
  figures added up to 170, the red part was the lowest in reach, and it all fitted at 1280 by 800.
- The same 20 seconds at 10, 30, 60, 75 and 144 frames a second, and with Fast-forward. They all
  ended alike.
- Her neck from 24 viewpoints as she turns her eggs, a wake at the limits of the view, dark mode, a
  tablet's screen, a resize during a pull, and a second mouse button during one.

I didn't try another browser, or a real context menu during a pull. As the issue asked, I didn't
check README.md's account of what's proved again.
