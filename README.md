# Do Not Pull the Moon

A chapter of an old science textbook, whose figure can be ruined. Twang the icy moon into the dashed circle, and it stretches, cracks and smears into a ring that reels in the words on the page. Then sweep up a new moon, and print them back with it, badly.

It's written in Stet, whose pages are experimental. It has been tried only in Chromium.

    stet run --watch    # serves it at http://127.0.0.1:8080, with Node 22.15 or later
    stet prove
    stet test           # the page tests need Chromium
    slow/phone_caption.py

## The owner's rulings

- **Any trailing sentence can be plucked to some effect.** Whenever 150 or more fragments are loose, a pluck as large as Show me's throws at least 20 outward within two seconds, on every figure and either paper. It jerks the 30 that are nearest to its thread, besides whipping what the thread lies in. A smaller pluck jerks them more gently, and a tap not at all.
- **A new moon has a label as soon as it has a letter from A to Z,** and can be pulled by it. With fewer than four, its name is just shorter, and it tries again as it gathers more. One with only ice, digits or punctuation has no label.
- **A name is made of its moon's own letters, and is never "moon".** It may be a real word, such as "moan", so the caption never says that there's no such word.
- **No name contains a listed slur or obscenity,** in any mix of capitals. The moon takes another name instead. The list, in site/src/rules/rudeness.stet, is short and can't be complete.
- **The gramophone's line never shows a listed word either.** A letter that would finish one is left out of the line, but still sounds its note and stays in the ring.
- **A sentence slides through its paragraph with each word on one line,** and its pale ghost shows only where it has left.
- **On a phone, the caption and the inventory stay readable,** since trailing sentences pass behind them.
- **A moon that's only its label's letters has a small body** to take hold of, which isn't ice.
- **On a phone 390 pixels wide, loose letters are in type of at least 11 pixels.**
- **Scrolling or zooming never pulls a sentence loose.** So a finger or a pen picks only when it's lifted, and not at all if the browser has taken it for a scroll, or if another finger has been on the screen meanwhile. A mouse tears a sentence out as it drags.
- **Show me can sweep the ring clean.** Once the prose has stopped crumbling, 40 sweeps, five seconds apart, leave nothing loose, on every figure and either paper. If the ring hasn't lost a quarter since its last sweep, it goes after the innermost fragment, or right round both twins.
- A label holds together for as long as its moon or professor does.
- "Inner is faster" binds loose fragments, and not whole moons.
- The book may shrink to fit when the browser zooms, the tabs may scroll on the smallest phones, and a narrow window may scroll slightly sideways.
- A reload starts afresh, and "Fresh copy" doesn't ask first.
- The keyboard needn't aim, choose its target or put the needle back.

## What not to do

- **Pull** the label, its line or the moon back from the planet, and let go. Escape puts it back without firing.
- **Pluck** a trailing sentence, to whip debris out of the ring.
- **Sweep** round the ring or outward through it. What leaves the circle clumps into a new moon, which can be pulled in its turn. New moons merge with each other, and pass in front of the printed one.
- **Pick** a printed sentence loose with a click, a tap or a drag.
- **Blot** the text with a new moon, by dragging its middle over the column and letting go.
- **Name** a new moon, by clicking its label.

Each exercise has a "Show me" button that does it for you, which is also how to play by keyboard. Buttons for the page's other gestures appear below them when the keyboard gets there. The tabs turn to shepherd moons that sort the alphabet (Figure 5), a professor who can be flung (6), a gramophone that plays the ring (7) and twin planets (8). Each page stays as you left it, until you reload or take a fresh copy.

## Reprinting

"Letters" here include digits and punctuation.

- **The gesture.** While a new moon is held over the column, the words that it would fill are marked, and it shows no aim. Escape prints nothing. If it would print nothing, it fires.
- **Which words.** It fills empty words in reading order, each to its original length, and passes over any sentence that's still on a thread. It stops at the first word for which it has too few letters.
- **Which letters.** It uses all its own, and its label's. First each place gets its right letter, in reading order, while the moon has one. The other places get stand-ins, in orange: the same letter in the other case, or else a vowel for a vowel and a consonant for a consonant, or else anything.
- **No misprinted word contains a listed word,** in any mix of capitals. The author's own words, spelled right, are always allowed.
- **The moon** keeps its ice and spare letters, takes a name from those, and drifts back to its orbit without entering a circle. With nothing left, it's gone.
- **A reprinted sentence,** or part of one, can be ruined again as it's now spelled. Its ink is wet for 30 seconds after it was last printed on, and until then only the pupil can pull it loose.
- **The inventory** counts the stand-ins that haven't crumbled as "Misprints". A reprint that leaves every word in place gets a RETURNED stamp, until a sentence next comes loose.

The ticket left these open, so they're the builder's choices:

- Each kind of stand-in is shared out over all the words before the next kind is. The vowels are A, E, I, O and U. Where anything would do for a digit or a punctuation mark, it gets another of those if it can.
- A stand-in that would make a listed word is passed over. If no other will do, as when "quantity" lacks its "q", the word is left empty and its letters go on to the later words.
- A misprinted word that's wider than the original is squeezed to fit, and a narrower one is centered.
- Part of a sentence is pulled by its last printed word, and a click on the ghost of the rest does nothing.
- A shattered moon's label passes over wet ink, as the ring does. A ring of fewer than 150 fragments snags nothing.
- Show me blots with the moon that has the most letters, of those that could print, and picks up any smaller ones in its way. It doesn't offer to pull a moon that's still drifting back. In Figure 8, its usual sweep starts on a twin's far side, where it gathers most.

## Naming

- **The field.** Clicking or tapping a new moon's label, without pulling it, opens a field with the present name selected. The page keeps moving. Enter names the moon. Escape, pressing elsewhere, turning the page or taking a fresh copy closes the field and changes nothing. It also closes if that moon is swallowed or taken by the tide.
- **A click or a tap never fires the moon.** A finger or a pen that never strays more than 10 pixels from where it landed has tapped. For a mouse, or a finger on a body, a line or a printed label, a pull begins at 6 units of the paper.
- **A label that's pressed and not pulled never lets its moon swallow a larger one,** however long it's held. Of two drifting moons, the one with more pieces in its body swallows the other, whichever looks larger. A moon that's really pulled or carried picks up whatever it meets.
- **The spelling.** The label spells what was typed, from left to right, out of the moon's own letters and its old label's. Each is taken as typed, or else in the other case, or else left out, as is anything but A to Z. The name stops at eight letters. If that leaves none, the label stays as it was.
- **The rulings on names bind the pupil too.** If the label would come out as "moon", or contain a listed word, it stays as it was, and the caption refuses the name without quoting it. That also rules out some innocent names, such as "Titan" and "Cassie". "Moons" is allowed.
- **The label** grows to fit, and any part of it can be pulled. The caption remarks on the name.
- **A name that the pupil gave stays** until the pupil changes it, or its moon prints, shatters or is swallowed. After it prints, a moon names itself again.
- **Naming a moon changes nothing in the figure or the prose but that moon.** So a click on a label never prints, even over the column.
- **By keyboard,** "name" opens the field for the labelled new moon with the most letters, and the focus then returns to that button. These buttons never cover the RETURNED stamp.

The ticket left these open, so they're the builder's choices:

- A label that's pulled and brought back hasn't been clicked.
- A moon that's pressed and not pulled, by its label, line or body, stays in the hand. Any moon with as many pieces or more passes through it, and they can merge once it's let go.
- The field follows its label, and stays in the window if that's scrolled out of sight. It stays open if the paper changes, or if Tab leaves it. It closes if the focus reaches "name", or if Show me prints with its moon.
- A press on the figure or the prose that closes the field doesn't also sweep, pull or pick. A button still does its job.

## Its rules

The first three rules below are the spec's. Each is a claim on a type, Ring or World, so it binds every frame and gesture, including reprinting, naming and any that's added later. REVIEWS.md lists the known bugs.

"Rude" below means that the page's search finds a listed word. That it finds them anywhere, in any mix of capitals, is only tested. Names, misprints and the gramophone's line are searched.

**Inner fragments always orbit faster than outer ones.** A fragment has no orbital speed of its own. That comes from its radius at each step, by Kepler's third law.

- Proved: of two orbits at least a hundredth of a pixel apart, the inner is faster, both in angle and in distance.
- Proved: once a fragment is in a planet's ring, it goes round at just the rate for its radius, for just the time that each frame is given. Nothing else turns it.
- Proved: of two fragments that join a ring together, one that stays at least that much further out never overtakes the other.
- Only tested: that this makes a ring, that a frame is given the right time, and where a fragment joins, whether it has crumbled or been handed over by a twin. With twins, "inner" is measured from the planet that has the fragment.

**No ice or letter is ever lost.**

- Proved: a page always has its 900 grains of ice, and as many of each letter as there are in its prose and the word "Moon", across the sentences, labels, ring and moons. The inventory's totals come to just that, so its "Lost" is 0.
- Proved: each frame asks the canvas to draw every grain, letter and label where it is, and every sentence that's still in place, and doesn't wipe them afterwards.
- Only tested: that those marks leave ink that can be seen. Tests of Figure 4 read back loose ice and letters, each letter on a thread, a stretching moon, a new moon and their labels. Those of the other figures read back the ring. One test compares a few words' loose letters with their printed shapes. One thing may pass in front of another.
- Only tested: that debris ends up on the paper, and how the inventory divides its totals and shows them.

**What's swept outside the circle clumps into a new, badly spelled moon.**

- Proved: after any frame or gesture, no fragment that has settled outside the circles is still loose. (One that's rising fast, or falling back, hasn't settled.) None ever leaves the ring from inside its planet's circle.
- Proved: until it shatters, the printed moon has just its own ice and the label "Moon", so whatever clumps is in a new one.
- Proved: no new moon's name is ever rude, or "moon" in any mix of capitals, whether the moon or the pupil chose it. It's made of that moon's own letters from A to Z. Only the printed moon may be "Moon", and no frame makes another printed one.
- Proved: after any frame or gesture, every new moon with a letter from A to Z has a label, unless the tide is already stretching it.
- Only tested: that sweeping throws fragments out, that they settle, when a moon tries another name, and that moons merge without straying into a circle.

**A reprint only fills empty words, and is never rude.**

- Proved: letting go changes no word that's in print, and none in a sentence that's on a thread.
- Proved: every word on a page is always either empty or of its original length. It's spelled as the author had it, or else it isn't rude.
- Proved: while a sentence's ink is wet, the ring and loose labels can't pull it out of place. That it stays wet for 30 seconds is only tested.
- Only tested: that anything is printed at all, which words and letters are chosen, where they sit and in what color, the moon's way back, the count of misprints, the stamp and Show me.

**The pupil's name stays, and naming changes only that moon.**

- Proved: a name that the pupil gave stays on a moon until they change it, or a moon of that name is swallowed, shatters or prints. The proof doesn't tell two moons of the same name apart.
- Proved: a moon swallows one with more pieces only while it's held, and after its press has become a pull. When a press becomes a pull is only tested.
- Proved: entering a name, closing the field, or opening it by keyboard changes no word, fragment or apparatus, no other moon, and no moon's place or speed. The name has at most eight letters.
- Not proved, and not always true: that opening the field by a click changes nothing else. The moon is held still while the button is down, which changes when it meets other moons, and it still swallows smaller ones.
- Proved: letting go of a clicked or tapped label prints nothing, and fires no moon.
- Only tested: that a name is accepted at all, which letters it gets (against a plain model), what counts as a click or a tap, which moon a click takes, which moon the field is for, when it closes, where it sits, the focus, the label's size, the caption, and that a name lasts while its page is turned away.

**The gramophone's line is never rude.**

- Proved: no line that it ever holds is rude, since each is checked before it replaces the last.
- Only tested: that the other letters appear in it, and that each letter is played. That the canvas shows just that line was checked by eye.

**Scrolling or zooming never pulls a sentence loose.**

- Proved: a finger pulls no sentence loose by landing, by moving or by being interrupted.
- Only tested, with Chromium's emulated touch screen: that the page tells a finger from a mouse, that every scroll and pinch interrupts it, and that a tap or a sideways drag still picks. A pen hasn't been tried.

**A full pluck is never a dud.**

- Proved: with 150 or more loose, letting go of a fully drawn thread leaves at least 20 fragments flying outward. "Fully" is 150 units of the paper, or about 75 pixels on a phone.
- Only tested: that Show me draws it that far, that those 20 weren't flying already, how far they get, and that a pluck in the thick of the ring isn't too strong.

**The page's code never panics.** That's proved of the rules, the drawing and the handlers. Moving a page on by a frame is also proved to end. Neither covers the browser throwing an error, running out of memory or refusing a canvas. The proofs about the page assume that Stet's vars and views behave as its experimental model says, and one about Show me assumes that some of Stet's library works as its authors say.

Two smaller things are proved. As moons move and merge, only the tide takes one out of the pupil's hand. Once the caption has something to say, only graver news can delay its next line.

Everything else is only tested: the stretching and shattering, words sliding and crumbling, their ghosts, the captions, the apparatus, the gestures, and that Show me sweeps the ring clean. slow/phone_caption.py, which `stet test` doesn't run, checks in pictures that no thread crosses a phone's caption or inventory. The rest of the drawing was checked by eye. Nobody has listened to the sound, or tried the name field with a real phone's keyboard.

## The code

- site/src/rules has the simulation and its claims, with no vars or views. Start at the claims on Ring (ring.stet) and World (world.stet), which also has the gestures. compositor.stet spells a reprint, and printing.stet puts it on the page. logbook.stet and wording.stet are only for the proofs.
- site/src/drawing paints it on two canvases. drawn.stet says what a frame has to show.
- site/src/book.stet has the state, and app.stet, picture.stet and name_field.stet have the views.

It uses Stet's look, tabs, icons and floating panel. It leaves out widgets/dialog and the popover in widgets/menus, since the name field isn't modal and has no button of its own; extra/data_table, since the inventory is one line and not a table; extra/gestures, since nothing pans or zooms; and widgets/shortcuts, since Escape is the only shortcut.
