# The Floating Nest

A great crested grebe's nest, simulated stem by stem and painted on a 2D canvas. Its 170 stems bend,
soak up water and hold each other by nothing but friction. Pull the heap apart, and she puts it
back together. Leave her alone, and in six minutes she has three chicks on her back.

    stet run --watch    # serves it at http://127.0.0.1:8080, and needs Node 22.15 or later
    stet test           # the page's tests need Chromium too
    stet prove
    stet build slow/many_nests.stet && tmp/many_nests    # long runs, for a change to the physics
    stet build slow/wrecks.stet && tmp/wrecks            # and these, for one to the bird
    stet build slow/stray_eggs.stet && tmp/stray_eggs
    stet build slow/chilled_eggs.stet && tmp/chilled_eggs
    stet build slow/hatching.stet && tmp/hatching

It's written in Stet, whose pages are experimental. It has only been tried in Chromium.

## Using it

- **Pull a stem** by dragging it. Hold it high to drop it on the nest, or deep to soak it. Pointing
  at a stem lights up the chain of contacts that joins it to the nest.
- **Press the rim** by holding it down, with the other tool.
- **Raise the lake** with the slider, or send a boat's wake through it.
- **Undo** your last pull or press, to see what another would have done.
- **Fast-forward** to run the lake at four times the speed, with the same outcome. While you pull
  or press, the speed is normal.
- **Look around** by dragging the water, and zoom with the wheel or a pinch. Two fingers are a pinch
  if they land within a quarter of a second of each other, even on the nest.
- **From the keyboard,** Tab to the picture. The arrows move your hand, Space takes hold or lets
  go, Shift and an arrow turns the view, and + and − zoom.
- **Read a part's height** by pointing at it in the ring. Or Tab to the ring, and go round it with
  Left and Right. Red dots mark the ring's red part on the nest.

An egg is awash while the water, waves and all, is over its middle. It's lost while it's over
20 cm under, as one that falls through is. That kills it, so if it ever comes up again it reads
"Dead". The notebook rounds an egg's day and warmth down.

## Its rules

What's proved holds for every seed and whatever the hand does, in a new lake and after each step. A
step is a sixtieth of a second, and each is proved to end, but not to be free of panics. The proofs
rely on the code's arithmetic for distances, bearings, waves and points along a stem, which is only
tested.

**Every stem is in the nest, adrift, sunk or being carried, and there are always 170.** A stem that
isn't in the nest is carried if you or the bird has hold of it. It's sunk if it's wholly under water
and is either heavier than water or touching the bed. Otherwise it's adrift.

- Proved: there are always 170 stems, and each keeps its own kind and thickness. Each is given just
  one place, by those definitions and as it now lies. Your hand and her bill never hold the same
  stem, and the one in her bill is always carried. Each frame's four figures count those places, and
  add up to 170.
- Only tested: telling whether a stem is under water, heavier than water or on the bed, that a stem
  keeps its length, and that the page shows the figures that it's given and the stems where they
  lie.

**A stem is part of the nest only through a chain of actual contacts.** Two stems are in contact
when their surfaces are within a millimeter. Reeds and eggs don't pass a chain on, and the stem in
her bill touches nothing. Of the groups of two or more touching stems, the nest is the one that has
the most afloat inside the ring of standing reeds, and the first of those is its *heart*. So a stem
that you're tugging counts until its last contact goes. Here "afloat" means only that it's neither
sunk nor held. If no such group has a stem afloat there, there's no nest and no heart, and every
part of the rim is a gap.

- Proved: contacts are found afresh after the stems move, and each one's gap is measured between a
  point on each of its two stems. Each stem in the nest has a chain of those contacts to the heart,
  and whatever has one with the nest is in it. Each touches another stem of the nest, so no frame's
  figure for "In the nest" is 1. No group of two or more has more stems afloat inside the ring, and
  there's a nest whenever one that's afloat there touches another.
- Only tested: that the search for contacts misses none, which is compared with the stems' real
  shapes.

**The bird always patches the lowest reachable part of the rim.** She stands over the eggs and can
turn to any part, unless a standing reed comes up within 4.5 cm of the spot where its patch would
go, or your hand is within 19 cm of that. Both are as seen from above.

A part is one sixteenth of the band from 16 to 28 cm from the middle. Every bit of a nest stem's
center line that lies in a part counts for it, however short, and nothing outside it does. The
part's height is the highest such point above the lake's level, waves aside, plus that stem's
radius, rounded down to the half centimeter. So no stem stands higher there, beyond the rounding,
and some stem does reach that height. A part is a gap only if no nest stem enters it.

The ring draws those heights to one scale, and shrinks to fit a tall one. A part within half a
centimeter of the waterline is a sliver. A gap, or a part that's 17 cm or more under, reaches the
ring's middle.

- Proved: in the step in which she lets go of a stem, the part that she chooses is reachable, and no
  reachable part is lower, on the rim as it then stands. The stem's middle is within 4 cm of that
  part's spot, as seen from above. She gives up a stem in no other way. She never takes the one that
  you're holding, or one from the nest unless its middle is 8 cm outside the ring of reeds.
- Proved: given how high each stem stands in a part, the part's height is the highest of those among
  the nest's stems, and no other stem has a say. A part is out of reach for a reed or your hand, and
  for nothing else. Each frame is given that same rim, and the part that she'd patch in the next
  step, even where several are equally low.
- Proved: a height from 79.5 cm under to 2 m high is rounded down to the half centimeter.
- Only tested: finding how high a stem stands in each part, which is compared with a slow model on
  drawn stems and at her patches. Also where the reeds come through the surface, that the ring shows
  the heights, that a patch stays in the nest, and that she does get round to fetching and patching.

**Left alone, the nest keeps its eggs dry, and she brings back whatever you pull out.** A wake or
your hand can still wet an egg. She never mends a floor, so after heavy pulling an egg can go under
and die, minutes after you've let go.

- Only tested: one nest is left for four minutes, and three floors are tried with eggs of four times
  the weight. Two nests lose 15 stems or more, and are watched until she has all 170 back. slow/
  leaves forty nests for two minutes and three for half an hour, and takes eight through every
  depth. So that there are still eggs to check, the longer runs keep them young or use dead ones,
  and fail if one hatches.

**Left alone after a total wreck, she builds a new nest.** Her first stem is adrift until another
touches it. She needn't manage a lake of only rotten stems.

- Only tested: four nests have all their own stems soaked and laid on the bed, and each has 20 back
  inside the reeds after three minutes. slow/ watches them until all 170 are in the nest, which has
  to be within half an hour.

**She brings a stray egg back to the others, and never loses it by doing so.** An egg is astray if
its middle is 8 cm or more from the nest's middle, as seen from above. It's past saving if it's
outside the reeds, or over 4 cm below the lake's level. She nudges it first. If that fails, she
takes it in her bill, works it free, lifts it over the stems and sets it down. It's back within a
minute of her being home with nothing to fetch, and no hand within 42 cm of the middle or 19 cm of
the egg.

That has two limits, and in both she leaves the egg and tries later. Stems *pin it fast* if seven
seconds of working at it with her own weight don't bring it out. And there's *no floor* unless three
stems of the nest lie under its place and all round that, and aren't all over 4 cm under. She won't
nudge an egg toward such a hole either. She only patches the rim, so she never mends a floor.

Both are rare. Neither left an egg out in any of the 64 nests that slow/ handles roughly, 9 of
which needed an egg freed, or in the 16 that have a dozen stems pulled from under their eggs. In an
earlier trial of 96 nests with eggs pushed into the weave, 9 had one that beat her first try. Each
came in later, though one kept slipping back for three minutes.

- Proved: she only goes to an egg that's astray and not past saving. Her bill is empty then, and she
  has found a floor for it. Each try is over within 19 seconds.
- Only tested: what happens once she has hold. That's carrying the egg with no jump, setting it down
  on a floor or where she found it, and never dropping or losing it. Also judging a floor, keeping
  clear of a hand, and that she goes on patching while an egg is pinned.

**A living stray that's chilled, below 30 °C, comes before stems.** She finishes the errand that
she's on, and brings it in within a minute of being home. If it's past saving, has no floor or has a
hand too near, she goes on fetching. If a try leaves it astray, as when it's pinned, she lays a
patch before the next, so long as there's a stem to fetch. Dead eggs and warmer ones wait until
there's nothing to fetch.

- Proved: she doesn't set out for a stem past such an egg, unless one of those limits holds or a try
  at it has failed since her last patch. She doesn't go back to it before that patch while she has a
  stem to fetch. With your hand away, she doesn't go to a dead or warmer egg while any stem is
  adrift or sunk.
- Only tested: that she does then bring it in, within the minute, and that a failed try is
  remembered. slow/ thins the floor under 80 cold clutches. Six needed an egg taken in her bill, and
  none was lost by that or left out for the minute.

**She sits on her eggs when she's home with no errand, and no hand is within 42 cm of the middle.**
Home is on the surface within 21 cm of the middle, and freeing an egg is an errand. While she sits,
every egg that isn't astray is *covered*. An egg that's 8 cm out or more is astray even if it's past
saving, so one that's outside the reeds is never covered and never hatches.

She steps off to turn the eggs for 4 seconds in every 16, and while one hatches. That counts as
sitting, and so does shifting her weight. She only turns one that's dry, in a calm lake. She sits on
dead eggs too.

- Proved: she counts as sitting exactly when she's home with no errand, and no hand is within 42 cm
  of the middle.
- Only tested: that she's really over the eggs, and that she rises and turns them.

**An egg hatches only after all of its days of warmth, and a dead one never warms, grows or
hatches.** A new nest's eggs are at 36 °C, on days 8, 6 and 4 of 28. A living egg stays between 12
and 36 °C. Each second it cools by 1 °C if it's awash, warms by 0.5 °C if it's dry and covered, and
otherwise cools by 0.2 °C. At 30 °C or more it grows, by a day in 15 seconds. It dies after 60
unbroken seconds below 20 °C, or as soon as it's lost. On day 28 it hatches as soon as it's dry, not
astray and not in her bill, and then neither weighs on anything nor touches it. Until then it stays
on day 28, and can still die.

- Proved: given how an egg lies, it warms, cools, grows, dies or hatches by exactly those figures in
  each step. It never grows too fast, or at all below 30 °C. Dead and hatched are for good, and a
  hatched egg touches nothing. Each frame is given each egg's true day and warmth, and whether it's
  dead or hatched.
- Only tested: that those rules and the notebook are told truly how each egg lies: dry, awash or
  lost, astray, covered or in her bill. Also the days that they start on, the notebook's words, and
  that, left alone, she hatches all three and still brings back every stem. That's tried on one nest
  in the lake's tests, one on the page and eight in slow/.

**Cold eggs come before stems, for up to 20 seconds.** While she sits, she doesn't leave for a stem
if a living, dry, covered egg is below 33 °C, unless she has sat for 20 seconds since her last
errand. If your hand puts her off the eggs, that count pauses and doesn't start again. Warmth never
interrupts an errand, or changes where a patch goes.

- Proved: she doesn't leave such an egg for a stem before she has sat that long. A patch goes to the
  lowest reachable part however cold the eggs are.
- Only tested: that she does leave once the eggs are warm or the 20 seconds are up, and that cold
  eggs don't cut an errand short.

**Eggs and chicks always add up to three.** A chick takes three seconds to get out of its shell. It
climbs onto her back, or waits in the nest until she's home, and then rides wherever she goes. When
she dives it bobs on the surface, and it's aboard within 20 seconds of her coming up, unless she
dives again. Chicks never jump, sink or die. They move no stem, pass on no chain and don't count for
the rim. She doesn't lay again until you start a new nest.

- Proved: the chicks and the unhatched eggs, dead and lost ones included, come to three in the lake
  and in each frame. No chick is ever below the waves, or counts as a stem or toward the rim.
- Only tested: the waiting, the riding, the 20 seconds, that a chick never jumps, and that it moves
  no stem.

**Fast-forward changes nothing but the speed.** It takes more of the same steps in each frame.

- Only tested: a minute comes out the same at 1, 4 and 24 steps a frame, and the page runs at four
  times the speed unless you're pulling or pressing.

**Undo puts the whole lake back as it was just before your last pull or press took hold.** That's
every stem, the eggs, the chicks, the grebe, the water and the count of patches. Your view, your
tool and the two switches stay as they are. Until you use it, it changes nothing about how the lake
goes.

Dead and hatched are for good. So once an egg has died, been lost or hatched since you took hold,
that pull or press can't be undone. The button is disabled until your next, and the notebook says
why. An egg that died or hatched before you took hold doesn't stop an Undo, even if it's lost
afterward, or its chick was still climbing out.

It goes back once, with no redo. It's disabled on a new nest, while you pull or press, and after an
Undo until your next pull or press. Each time that you take hold counts as one, however briefly you
hold on. Looking around, the slider and a wake don't count. The slider goes back to where it stood,
so a lake that was still rising or falling when you took hold goes on doing so, as a wake does.

- Proved: if an egg that was alive when the lake was remembered has died or hatched, Undo changes
  nothing. Whatever else happens, it gives back exactly that lake, and leaves nothing to go back to.
  Remembering it changes nothing in it. Nothing that the page can ask of the lake, short of a new
  nest, changes an egg that's dead or hatched.
- Only tested: that the page remembers the lake just as you take hold, when the button is enabled,
  the reason that's given, and that the slider and the notebook follow while the view, the tool and
  the switches stay. Also that the same pull then comes out the same, and that a lake goes alike
  whether or not it's remembered.

**Looking around never changes the lake, or what Undo would take back.** Two fingers that land
within a quarter of a second of each other are a pinch, wherever they land and with either tool. So
one finger waits that long before it takes hold, and then takes the stem that it landed on. A tap
that's over sooner moves nothing, but counts as a pull or press. A later second finger does nothing
to a pull or press. If you turn or zoom the view during one, your hand stays where it is in the lake
until you next move it.

- Only tested: four pulls and presses come out the same with and without drawn pinches, turns and
  zooms. A second finger is tried on each side of the quarter second.

**A press that begins on a stem of the nest comes down on the spot that's pointed at,** from any
view, by mouse, touch or keys. A miss by a few pixels counts, and a stem that her body or an egg
hides doesn't. It stays there while the pointer is still, even if the lake rises, and moves as the
pointer does, with no jump. Any other press is aimed 7 cm above the lake.

- Only tested: with drawn stems, depths and views, and on the near rim from the lowest view.

**Zoomed right in, the middle of the cup is in the middle third of the picture,** with her back in
sight as she sits, at every depth and from every view. At the first zoom the view only partly
follows the lake, so that the nest is seen to rise.

- Only tested: where the cup and her back fall in the picture, for one nest at three depths, and for
  drawn depths, views and sizes. That nothing hides her back has only been looked at.

The physics, the gestures and the picture are only tested. The physics is made to feel right, and
isn't fitted to real reeds. A stem in her bill passes through the others, and her body bears down on
the stems but doesn't otherwise collide with them. She never stands on a stem that's held, or one
that's over her back. A chick passes through standing reeds. A hatching egg is painted through her
if she's in the way, so that it's seen from any side. Her neck's shape is tested as she turns her
eggs and settles on them, and has only been looked at in her other poses. The fish, plants, post and
rain are scenery, which has been looked at but has no tests.

## The code

All of it is in site/src, apart from the long runs in slow/.

| Files | What they do |
|-|-|
| chain, census, rim, bird, egg | The rules, with their claims |
| water, rod, contact, heap, weight, weave | The physics, and the nest as it's first built |
| roll_call, survey, piece | Taking the census and measuring the rim, from the stems' shapes |
| clutch, rescue | Which eggs have strayed and where there's a floor, and one try at bringing an egg in |
| body, chick, hand, lake | The bird's, the chicks' and the hand's movements, and one step of everything, with its claims |
| engine, scene | The lake runs as Wasm, beside the copy that Undo goes back to, and hands the page a Scene for each frame |
| camera, gesture, pointer, state, ripples | The view, and what the watcher is doing |
| app, stage, notebook, dial, words | The page |
| art/ | The painting |

The page uses Stet's look, its icons, extra/gestures and widgets/list_keys. It leaves out
extra/zoomable, which pans a flat picture where this camera orbits, and widgets/shortcuts, since the
keys only steer a pointer on the focused canvas and aren't commands. It leaves out widgets/tooltips
too, whose text wouldn't follow a part's height as that changes.
