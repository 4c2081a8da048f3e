# The Floating Nest

This page gives birdwatchers a close look at a great crested grebe's nest, which is a floating heap
of stems caught among standing reeds. Its 170 stems bend, soak up water and hold each other by
nothing but friction. You can pull them out, press the rim under or raise the lake, and watch her
put the nest back together. Leave her alone, and in six minutes she has three chicks on her back.

## Run it

The page is written in Stet, and serving it needs Node 22.15 or later. Run this from the project's
top, and open http://127.0.0.1:8080.

    stet run --watch

The picture shows her on the nest, and the notebook beside it has the figures. Each visit weaves a
different nest, but its eggs always start on days 8, 6 and 4, and four stems start adrift for her to
fetch. Try a first pull while she's at that.

1. Point at a stem on top of the near rim. A chain of touching stems lights up in yellow, and the
   caption says how that stem is joined to the nest.
2. Drag it to the picture's top left corner, and hold it there. It bends and tugs at the heap. Once
   its last contact goes, the caption reads "Free, and in your hand", and the notebook counts it as
   "Carried". If it's woven in too tightly to come, try another.
3. Let go. It falls, and counts as "Adrift" unless it lands against the nest.
4. While any stem is adrift, she swims out for one, brings it home and tucks it in at the red dots,
   which mark the lowest part that she can reach. "Patches laid" goes up by one, and the four
   figures under "Stems" still add up to 170.
5. Choose Undo. Unless an egg has died or hatched meanwhile, the lake is as it was before you took
   hold.

There's more that you can do.

- **Pull a stem** high to drop it on the nest, or deep to soak it.
- **Press the rim** by choosing that tool and holding the rim down.
- **Raise the lake** with the slider, or send a boat's wake through it.
- **Look around** by dragging the water, and zoom with the wheel or a pinch.
- **Read a part's height** by pointing at it in the notebook's ring. Or Tab to the ring, and go
  round it with Left and Right.
- **Use the keyboard** by tabbing to the picture. The arrows move your hand, and Space or Enter
  takes hold or lets go. Shift and an arrow turns the view, and + (or =) and − zoom.
- **Start again** with "New nest", which keeps your view, your tool and the two switches.

## What's proved, at a glance

| What's proved | What's only tested |
|-|-|
| There are always 170 stems, each in just one place. | The lake tells rightly whether a stem is under water, heavy or on the bed. |
| A stem is in the nest only through a chain of real contacts. | No contact is missed. |
| Each patch goes to the lowest reachable part. | Each stem's height in a part is found rightly, and she does fetch and patch. |
| An egg warms, cools, grows, dies and hatches by the figures below. | The rules are told truly how it lies. |
| She only goes to a stray egg that isn't past saving, and each try ends. | She judges a floor rightly, brings the egg in and never loses it. |
| She doesn't leave for a stem while an egg should come first. | She gets to each in time, and remembers a failed try. |
| Eggs and chicks add up to three, and no chick sinks. | The chicks climb aboard and ride. |
| Undo gives back exactly the earlier lake, and never revives an egg. | The page bookmarks that lake as you take hold. |

The physics, the gestures, the picture and the notebook are only tested. Below, "Proved" says just
how much of a rule is proved, and the rest of it is only tested.

What's proved holds for every nest and whatever your hand does, in a new lake and after each step. A
step is a sixtieth of a second, and each is proved to end, but not to be free of panics. The proofs
rely on the code's arithmetic for distances, bearings, waves and points along a stem, which is only
tested.

## The rules

### The three in the brief

**Every stem is in the nest, adrift, sunk or being carried, and there are always 170.** A stem that
isn't in the nest is carried if you or the bird has hold of it. It's sunk if it's wholly under water
and is either heavier than water or touching the bed. Otherwise it's adrift. Each keeps its length.

- Proved: given whether a stem is under water, heavy or on the bed, it has just that one place, and
  each frame's four figures count those places. There are always 170, each of its own kind and
  thickness. Your hand and her bill never hold the same stem, and the one in her bill is always
  carried.

**The bird always patches the lowest reachable part of the rim.** A part is one sixteenth of the
band from 16 to 28 cm from the middle. She can reach it unless a standing reed comes up within
4.5 cm of the spot where its patch would go, or your hand is within 19 cm of that, as seen from
above. The stem that she lays there stays in the nest.

Every bit of a nest stem's center line that lies in a part counts for it, however short, and nothing
outside it does. The part's height is the highest such point above the lake's level, waves aside,
plus that stem's radius, rounded down to the half centimeter. A part is a gap only if no nest stem
enters it. The ring draws the heights to one scale, and shrinks to fit a tall one. A part within
half a centimeter of the waterline is a sliver, and a gap or a part that's 17 cm or more under
reaches the ring's middle.

- Proved: as she lets go of a stem, her part is reachable, no reachable part is lower, and the
  stem's middle is within 4 cm of the spot, as seen from above. She gives up a stem in no other way.
  She never takes the one that you're holding, or one from the nest unless its middle is 8 cm
  outside the reeds.
- Proved: given how high each stem stands in a part, the part's height is the highest among the
  nest's stems, and one from 79.5 cm under to 2 m high is rounded as above. Only a reed or your hand
  puts a part out of reach. Each frame is given that same rim, and the part that she'd patch next,
  even where several are equally low.

**A stem is part of the nest only through a chain of actual contacts.** Two stems are in contact
when their surfaces are within a millimeter. Reeds and eggs don't pass a chain on, and the stem in
her bill touches nothing. A stem that you're tugging counts until its last contact goes.

Of the groups of two or more touching stems, the nest is the one with the most afloat inside the
reeds, and the first of those is its *heart*. Here "afloat" means neither sunk nor held. If no such
group has a stem afloat there, there's no nest, and every part of the rim is a gap.

- Proved: contacts are found afresh after the stems move, and each is measured between a point on
  each of its two stems. Each stem in the nest has a chain of them to the heart, and whatever has
  one with the nest is in it, so "In the nest" is never 1. No group has more stems afloat inside the
  reeds, and there's a nest whenever a stem that's afloat there touches another.

### Leaving her alone

**Left alone, the nest keeps its eggs dry, and she brings back whatever you pull out.** She hatches
all three eggs meanwhile. A wake or your hand can still wet an egg. After a total wreck she builds a
new nest, whose first stem is adrift until another touches it. She has 20 stems back inside the
reeds after three minutes, and all 170 within half an hour.

### Eggs

An egg is *awash* while the water, waves and all, is over its middle. It's *lost* while it's over
20 cm under, and reads "Dead" if it ever comes up again. It's *astray* if its middle is 8 cm or more
from the nest's middle, as seen from above, and *chilled* if it's alive and below 30 °C. She's
*home* when she's on the surface within 21 cm of the middle.

**She sits on her eggs when she's home with no errand, and no hand is within 42 cm of the middle.**
Freeing an egg is an errand. While she sits, every egg that isn't astray is *covered*, even a dead
one. So an egg outside the reeds is never covered, and never hatches. She steps off to turn the eggs
for 4 seconds in every 16, and while one hatches. That counts as sitting, as does shifting her
weight. She only turns an egg that's dry, in a calm lake.

- Proved: she counts as sitting exactly when the rule's first sentence says so.

**An egg hatches only after all 28 of its days of warmth, and a dead one never warms, grows or
hatches.** A new nest's eggs are at 36 °C, and a living egg stays between 12 and 36 °C. Each second
it cools by 1 °C if it's awash, warms by 0.5 °C if it's dry and covered, and otherwise cools by
0.2 °C. At 30 °C or more it grows, by a day in 15 seconds. It dies after 60 unbroken seconds below
20 °C, or as soon as it's lost. On day 28 it hatches as soon as it's dry, not astray and not in her
bill, and then neither weighs on anything nor touches it. Until then it stays on day 28, and can
still die. The notebook rounds its day and warmth down.

- Proved: given how an egg lies, it goes by exactly those figures in each step. Dead and hatched are
  for good, whatever the page asks short of a new nest, and a hatched egg touches nothing. Each
  frame is given each egg's true day and warmth, and whether it's dead or hatched.

**She brings a stray egg back to the others, and never loses it by doing so.** She nudges it first.
If that fails, she takes it in her bill, works it free, lifts it over the stems and sets it down.
It's *past saving* if it's outside the reeds, or over 4 cm below the lake's level. In three other
cases she leaves it, and tries later.

1. A hand is within 42 cm of the middle, or 19 cm of the egg.
2. There's *no floor*. A floor is at least three stems of the nest under the egg's place and all
   round that, not all over 4 cm under. She won't nudge an egg toward such a hole either.
3. Stems *pin it fast*, so that seven seconds of working at it with her own weight don't bring it
   out.

- Proved: she only goes to an egg that's astray and not past saving, with her bill empty and a floor
  found for it. Each try is over within 19 seconds.

**Eggs that need warmth come before stems, and other eggs come after them.** She always finishes the
errand that she's on, and warmth never changes where a patch goes. Then she goes by this order.

1. She brings in a chilled stray, within a minute of being home, unless it's past saving or she has
   to leave it. If a try leaves it astray, she lays a patch before the next, so long as there's a
   stem to fetch.
2. She stays on a living, dry, covered egg that's below 33 °C, until she has sat for 20 seconds
   since her last errand. If your hand puts her off the eggs, that count pauses and doesn't start
   again.
3. She fetches a stem.
4. She brings in a stray that's dead or warmer, within a minute of being home with nothing to fetch,
   and with the same exceptions.

- Proved: she doesn't set out for a stem past a chilled stray, apart from those exceptions, and once
  she has noted a failed try, she puts any stem before the next. While she sits, she doesn't leave
  an egg that's below 33 °C for a stem before the 20 seconds are up. With your hand away, she
  doesn't go to a dead or warmer egg while any stem is adrift or sunk.

### Chicks

**Eggs and chicks always add up to three.** A chick takes three seconds to get out of its shell. It
climbs onto her back, or waits in the nest until she's home, and then rides wherever she goes. When
she dives it bobs on the surface, and it's aboard within 20 seconds of her coming up, unless she
dives again. Chicks never jump, sink or die. They move no stem, pass on no chain and don't count for
the rim. She doesn't lay again until you start a new nest.

- Proved: the chicks and the unhatched eggs, dead and lost ones included, come to three in the lake
  and in each frame. No chick is ever below the waves, or counts as a stem or toward the rim.

### Undo

**Undo puts the whole lake back as it was just before your last pull or press took hold.** That's
every stem, the eggs, the chicks, the grebe, the water, the slider and the count of patches. A rise,
a fall or a wake that was under way then goes on. Your view, your tool and the two switches stay as
they are. Until you use Undo, it changes nothing about how the lake goes.

It goes back once, with no redo. It's disabled on a new nest, while you pull or press, and after an
Undo until your next pull or press. Each time that you take hold counts as one, however briefly, but
the slider and a wake don't count.

Once an egg has died, been lost or hatched since you took hold, that pull or press can't be undone,
and the notebook says why. An egg that died or hatched before you took hold doesn't stop an Undo,
even if it's lost afterward.

- Proved: if an egg that was alive when the page bookmarked the lake has died or hatched, Undo
  changes nothing. Otherwise it gives back exactly that lake, and leaves nothing to go back to.
  Bookmarking a lake changes nothing in it.

### Your hand and your view

**Fast-forward changes nothing but the speed.** It takes four times as many of the same steps,
except while you pull or press. The lake doesn't run on while its tab is hidden.

**Looking around never changes the lake, or what Undo would take back.** Two fingers that land
within a quarter of a second of each other are a pinch, wherever they land and with either tool. So
one finger waits that long before it takes hold, and then takes the stem that it landed on. A later
second finger does nothing to a pull or press. If you turn or zoom the view during one, your hand
stays where it is in the lake until you next move it.

**A press that begins on a stem of the nest comes down on the spot that's pointed at,** from any
view, by mouse, touch or keys. A miss by a few pixels counts, and a stem that her body or an egg
hides doesn't. It stays there while the pointer is still, even if the lake rises, and moves as the
pointer does, with no jump. Any other press is aimed 7 cm above the lake.

**Zoomed right in, the middle of the cup is in the middle third of the picture,** with her back in
sight as she sits, at every depth and from every view. At the first zoom the view only partly
follows the lake, so that the nest is seen to rise.

## Limits

- She only patches the rim, and never mends a floor. So after heavy pulling an egg can go under and
  die, minutes after you've let go. She may not manage a lake of only rotten stems.
- An Undo can show the end of a chick's climb again, if you took hold while it was getting out of
  its shell. The egg stays hatched.
- A finger's tap or quick flick that's over within a quarter of a second moves nothing, but counts
  as a pull or press for Undo.
- A press can land on a stem of the nest that's seen through the water.
- Zoomed right in from a low view, the top of her head is cut off.
- The physics is made to feel right, and isn't fitted to real reeds. A stem in her bill passes
  through the others, and a chick passes through standing reeds. Her body bears down on the stems
  but doesn't otherwise collide with them, and she never stands on one that's held or over her back.
- A hatching egg is painted through her if she's in the way, so that it's seen from any side.
- Some of the picture has only been looked at, and has no tests. That's the fish, plants, post and
  rain, that nothing hides her back when you zoom in, and her neck except as she turns her eggs and
  settles on them.
- Stet's pages are experimental, and this one has only been tried in Chromium.

## Working on it

    stet prove
    stet test    # The page's tests need Chromium.

The programs in slow/ take too long for that. Run many_nests after a change to the physics, and
wrecks, stray_eggs, chilled_eggs and hatching after one to the bird, each like this.

    stet build slow/many_nests.stet && tmp/many_nests

The rest of the code is in site/src, and each file's tests are beside it.

| Files | Subject |
|-|-|
| chain, census, rim, egg | The rules for stems, the rim and an egg's life |
| water, rod, contact, heap, weight, weave | The physics, and the first nest |
| roll_call, survey, piece, clutch | Judging how the stems, the rim and the eggs lie |
| bird, outlook, egg_watch, rescue | What she decides |
| body, tending, chick, hand | Moving her, her eggs, her chicks and your hand |
| lake, lake/ | One step of everything, with its claims, and its tests by subject |
| engine, scene | Running the lake as Wasm, for the page |
| camera, gesture, pointer, state, undo, ripples | The view, and what the watcher is doing |
| app, stage, notebook, dial, words, art/ | The page, most of whose tests are in page/ |
| handling, rim_model.tests | Rough handling for tests and slow/, and the slow model of the rim |

The camera, the keys and the ring's tooltip are written by hand, since Stet's own parts for those
pan a flat picture, take keys as commands and show text that doesn't change.
