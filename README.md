# The Floating Nest

A great crested grebe's nest, simulated stem by stem and painted on a 2D canvas. Its 170 stems bend,
soak up water and hold each other by nothing but friction. Pull the heap apart, and she puts it
back together.

    stet run --watch    # serves it at http://127.0.0.1:8080, and needs Node 22.15 or later
    stet test           # the page's tests need Chromium too
    stet prove

It's written in Stet, whose pages are experimental. It has only been tried in Chromium.

## Using it

- **Pull a stem** by dragging it. Hold it high to drop it on the nest, or deep to soak it. Pointing
  at a stem lights up the chain of contacts that joins it to the nest.
- **Press the rim** by holding it down, with the other tool.
- **Raise the lake** with the slider, or send a boat's wake through it.
- **Look around** by dragging the water, and zoom with the wheel or a pinch.
- **From the keyboard,** Tab to the picture. The arrows move your hand, Space takes hold or lets
  go, Shift and an arrow turns the view, and + and − zoom.

Eggs that fall through are lost, until you start a new nest.

## Its rules

**Every stem is in the nest, adrift, sunk or being carried, and there are always 170.** A stem that
isn't in the nest is carried if you or the bird has hold of it. It's sunk if it's wholly under water
and is either heavier than water or touching the bed. Otherwise it's adrift.

- Proved: the lake never gains or loses a piece, each stem is given just one place, and the four
  figures count those places and add up to 170.
- Only tested: telling from the simulation whether a stem is held or has foundered, and that the
  page shows those figures.

**A stem is part of the nest only through a chain of actual contacts.** Two stems are in contact
when their surfaces are within a millimeter, and reeds and eggs don't pass a chain on. The nest is
the group of touching stems that has the most afloat inside the ring of standing reeds, and the
first of those is its *heart*. So a stem that you're tugging counts until its last contact goes.

- Proved: given the list of contacts, each stem in the nest has a chain of them to the heart, and
  whatever touches the nest is in it. There's a nest whenever a stem floats inside the ring.
- Only tested: finding the contacts from the stems' shapes, and that the largest group is chosen.

**The bird always patches the lowest reachable part of the rim.** She stands over the eggs and can
turn to any part, unless a standing reed comes up through it or your hand is within 19 cm.

A part is one sixteenth of the band from 16 to 28 cm from the middle. Every bit of a nest stem's
center line that lies in a part counts for it, however short, and nothing outside it does. The
part's height is the highest such point above the lake, plus that stem's radius, rounded down to the
half centimeter. So no stem stands higher there, beyond the rounding, and some stem does reach that
height. A part is a gap only if no nest stem enters it.

The ring draws those heights to one scale, and shrinks to fit a tall one. A part within half a
centimeter of the waterline is a sliver. A gap, or a part that's 17 cm or more under, reaches the
ring's middle.

- Proved: given the rim's measurements, the part that she chooses as she lets go of a stem is
  reachable, and no reachable part is lower. She gives up a stem in no other way. She never takes
  the one that you're holding, or one from the nest unless it trails well outside the reeds.
- Proved: a height from 79.5 cm under to 2 m high is rounded down to the half centimeter.
- Only tested: finding each part's highest point, which is compared with a slow model on drawn stems
  and at her patches. Also that the ring shows the heights, that the stem lands on the part that she
  chose, and that she does get round to fetching and patching.

The physics, the gestures and the picture are only tested. The physics is made to feel right, and
isn't fitted to real reeds. A stem in her bill passes through the others, and her body bears down
on the stems but doesn't otherwise collide with them. The fish, plants, post and rain are scenery,
which has been looked at but has no tests.

## The code

All of it is in site/src.

| Files | What they do |
|-|-|
| chain, census, rim, bird | The rules, with their claims |
| water, rod, contact, heap, weight, weave | The physics, and the nest as it's first built |
| survey, piece | Measuring the rim from the stems' shapes |
| body, hand, lake | The bird's and the hand's movements, and one step of everything |
| engine, scene | The lake runs as Wasm, and hands the page a Scene for each frame |
| camera, gesture, pointer, state, ripples | The view, and what the watcher is doing |
| app, stage, notebook, dial, words | The page |
| art/ | The painting |

The page uses Stet's look, its icons and extra/gestures. It leaves out extra/zoomable, which pans a
flat picture where this camera orbits, and widgets/shortcuts, since the keys only steer a pointer
on the focused canvas and aren't commands.
