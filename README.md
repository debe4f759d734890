# Do Not Pull the Moon

A chapter of an old science textbook, whose figure can be ruined. Twang the icy moon into the dashed circle, and it stretches, cracks and smears into a ring that reels in the words on the page.

It's written in Stet, whose pages are experimental. It has been tried only in Chromium.

    stet run --watch    # serves it at http://127.0.0.1:8080, with Node 22.15 or later
    stet prove
    stet test           # the page tests need Chromium

## What not to do

- **Pull** the label, its line or the moon back from the planet, and let go. Escape lets go without firing.
- **Pluck** a trailing sentence, to whip debris out of the ring.
- **Sweep** round the ring or outward through it. What leaves the circle clumps into a new moon, which can be pulled in its turn.
- **Pick** a printed sentence loose with a click.

Each exercise has a "Show me" button that does it for you, which is also how to play by keyboard. The tabs turn to shepherd moons that sort the alphabet (Figure 5), a professor who can be flung (6), a gramophone that plays the ring (7) and twin planets (8). Each page stays as you left it, until you reload or take a fresh copy.

## Its rules

**Inner fragments always orbit faster than outer ones.** A fragment has no orbital speed of its own. That comes from its radius at each step, by Kepler's third law.

- Proved: of two orbits at least a hundredth of a pixel apart, the inner is faster, both in angle and in distance. Each step of the ring turns every fragment at just the rate for its radius. Gusts (from the finger, a thread or the pipe) and shepherds change only how a fragment drifts in or out.
- Only tested: that this makes a ring, and how the twins hand a fragment over. With twins, "inner" is measured from the planet that has the fragment.
- The rule is about loose fragments. Whole moons can also be thrown, and drift toward each other.

**No ice or letter is ever lost.**

- Proved: time passing, pressing, dragging, letting go, a demonstration and a change of the page's shape each keep the number of grains of ice, and the number of each letter, across the prose, labels, ring and moons.
- Only tested: that a fresh page starts with all of its prose, that debris stays on the paper, and that the printed inventory adds up.

**What's swept outside the circle clumps into a new, badly spelled moon.**

- Proved: the clumping step leaves no settled fragment loose outside the circles, and takes none from inside. Naming a moon never gives "moon", in any mix of capitals, and uses only the moon's own letters.
- Only tested: that a moon with four letters does get a name, and that moons merge. One of bare ice has no label.

Everything else is only tested: the stretching and shattering, words crumbling at the circle, the captions, the apparatus and the gestures. A label holds together for as long as its moon or professor does. Tests read the drawing back at a few places, and the rest was checked by eye. Nobody has listened to the sound. The proofs don't rule out a panic.

## The code

- site/src/rules has the simulation and its claims, with no vars or views. Start at orbit.stet and stock.stet for the rules, and world.stet for the gestures.
- site/src/drawing paints it on two canvases.
- site/src/book.stet has the state, and app.stet and picture.stet have the views.

It uses Stet's look, tabs and icons. It leaves out extra/data_table, since the inventory is one line and not a table; extra/gestures, since nothing pans or zooms; and widgets/shortcuts, since Escape is the only key.
