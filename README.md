# Do Not Pull the Moon

This is a toy for the browser: a chapter of an old science textbook, whose figures can be ruined. It shows how a moon becomes a ring. Twang the icy moon into the dashed circle, and it stretches, cracks and smears into a ring that reels in the words on the page. Then you can sweep up a new moon, and print the words back with it, badly.

## Starting it

You need Stet, and Node 22.15 or later. Run this in the project's folder, and open http://127.0.0.1:8080.

    stet run --watch

## An example

The book opens at Figure 4. Click "Show me" beside "Do not pull the label back and let go." A printed hand twangs the moon, which shatters, and the ring starts to eat the prose. Keep the page in view for two minutes. The caption and the inventory then say:

    Fig. 4. For a full explanation, see the ring.

    Ice      0 in moons, 900 loose
    Letters  0 in print, 0 in moons, 568 loose
    Lost     0

"Fresh copy" puts it all back.

## How to play

The book calls you "the pupil", and its exercises forbid whatever is worth trying. You can use a mouse or a finger.

- **Pull** a moon back from the planet by its label, its line or its body, and let go to fire it. Escape puts it back without firing.
- **Pluck** a trailing sentence, to whip debris out of the ring.
- **Sweep** round the ring or outward through it, to gather a new moon.
- **Pick** a printed sentence loose, by clicking, tapping or dragging it.
- **Blot** the text with a new moon, by dragging its middle over the column of prose and letting go.
- **Name** a new moon, by clicking or tapping its label.

Each exercise has a "Show me" button that does it for you, which is also how to play by keyboard. When the keyboard reaches those buttons, a row appears below them for the page's other gestures.

The tabs turn to shepherd moons that sort the alphabet (Figure 5), a professor who can be flung (6), a gramophone whose needle can be dragged onto the ring (7), and twin planets (8).

## Known limits

These three bugs are open.

- **A label that lies over another moon can give the press to that moon.** A click on that part of the label may then open no field, and a pull may fire the wrong moon.
- **The keyboard's row of buttons ignores the mouse.** Clicking "name", or a button beside it, only hides the row.
- **On a tablet, an upward or downward drag over the prose or the margin neither plucks nor picks.** The browser takes it for a scroll, even if the page fits.

Stet's pages are experimental, and this one has been tried only in Chromium. Touch has only been emulated. Nobody has tried a pen or a real phone's keyboard, or listened to the sound.

## The rules

Distances are in units of the paper, unless they say pixels. A unit is one pixel in a window of 1456 by 956, and about half of one on a phone. A fragment is a loose grain of ice or a loose letter, and letters include digits and punctuation.

### The ring

- Inner fragments always orbit faster than outer ones, by Kepler's third law, so a ring forms from the motion itself. With twins, "inner" is measured from the planet that has the fragment. Whole moons aren't bound by this.
- No ice or letter is ever lost.
- Whatever is swept outside the circles clumps into a new moon, which can be pulled in its turn.
- A shattered moon's label is wound into the ring, and tugs out a sentence. A ring of 150 fragments or more snags another every eight seconds, and a smaller one snags nothing.
- A sentence slides through its paragraph with each word on one line, and its pale ghost shows only where it has left. Its words crumble as they cross a circle.

### Pressing and pulling

- A press becomes a pull once it has strayed 6 units. On a new moon's label, a finger must also stray more than 10 pixels from where it landed. A pen counts as a finger.
- A press that never becomes a pull is a click or a tap, and doesn't fire the moon that it holds. A label that's pulled and brought back hasn't been clicked.
- A label holds together for as long as its moon or professor does. It grows to fit its name, and any part of it can be taken, unless another moon is in the way (see Known limits).
- On Figure 4, a crayon dares the pupil to pull the label, until they've done any exercise. It's hidden while they're pressing on the page.

### Plucking and picking

- A trailing sentence can be caught outside the circles, wherever nothing else is in front of it. A finger on a tablet can't always pluck it (see Known limits).
- A plucked sentence whips the debris that its thread lies in. With 150 fragments or more loose, it also jerks the 30 that are nearest to its thread. A smaller pluck jerks them more gently, and one of less than 40 units not at all.
- With that many loose, a pluck as large as Show me's throws at least 20 outward within two seconds, on every figure and either paper.
- A mouse tears a sentence loose when it has dragged it more than 40 units, or else when it lets go.
- Scrolling or zooming never pulls a sentence loose. So a finger picks only when it's lifted, and not at all if the browser has taken it for a scroll, or if another finger has been on the screen meanwhile.

### New moons

- New moons merge with each other, and are drawn in front of the printed one. Of two that are drifting, the one with more pieces in its body swallows the other, whichever looks larger.
- A new moon that's pulled or carried picks up any other new moon that it meets. One that's only pressed stays in the hand, however long it's held, and swallows only a moon with fewer pieces. Any other passes through it, and they can merge once it's let go.
- A new moon has a label as soon as it has a letter from A to Z, and names itself from its own letters. With fewer than four, its name is shorter, and it tries again as it gathers more. One with only ice, digits or punctuation has no label.
- A moon that's only its label's letters has a small body to take hold of, which isn't ice.
- No new moon is called "moon", in any mix of capitals, whoever names it. A name may be a real word, such as "moan" or "Moons", so the caption never says that there's no such word.

### Naming

- A click or a tap that takes a new moon's label opens a field, with the present name selected. It never prints, even over the column. The keyboard's "name" opens the field for the labelled new moon with the most letters, and gets the focus back afterward, unless the pupil has turned to something else.
- The page keeps moving. The field follows its label, and stays in the window if the label is scrolled out of sight. It stays open if the paper changes, or if Tab leaves it.
- Enter spells what was typed, from left to right, out of the moon's own letters and its old label's. Each is taken as typed, or else in the other case, or else left out, as is anything but A to Z. The name stops at eight letters, and the caption remarks on it.
- If that leaves no letters, the label stays as it was. It also stays if the name would be "moon" or rude, and the caption then refuses the name without quoting it.
- Entering a name changes nothing in the figure or the prose but that moon.
- The field closes without naming anything on Escape, a press elsewhere, a turn of the page or a fresh copy, or if the focus reaches "name". It also closes if its moon is swallowed, prints or is taken by the tide.
- A press on the figure or the prose that closes the field doesn't also sweep, pull or pick. A press on a button still does the button's job, except in the keyboard's row (see Known limits).
- The pupil's name stays until they change it, or until its moon prints, shatters or is swallowed.

### Reprinting

- While a new moon is held over the column, the words that it would fill are marked, and it shows no aim. Escape prints nothing. A moon that would print nothing fires instead.
- It fills empty words in reading order, each to its original length, and passes over any sentence that's still on a thread. It stops at the first word for which it has too few letters.
- It draws on all of its letters, including its label's. First each place gets its right letter, in reading order, while the moon has one.
- The other places get stand-ins, in orange. A stand-in is the same letter in the other case, or else a vowel (A, E, I, O or U) for a vowel and a consonant for a consonant, or else anything. A digit or a punctuation mark gets another of those if it can. Each kind of stand-in is shared out over all the words before the next kind is.
- A misprinted word that's wider than the original is squeezed to fit, and a narrower one is centered.
- The moon keeps its ice and its spare letters, and names itself from those. It drifts back to its orbit without entering a circle. If it has nothing left, it's gone.
- A reprinted sentence can be ruined again as it's now spelled. Part of a sentence is pulled by its last printed word, and a click on the ghost of the rest does nothing.
- A sentence's ink is wet for 30 seconds after it was last printed on. Until it dries, the ring and a shattered moon's label pass over it, and only the pupil can pull it loose.
- The inventory counts the stand-ins that haven't crumbled as "Misprints", if there are any. A reprint that leaves every word in place earns a RETURNED stamp, until a sentence next comes loose.

### Rude words

Something is rude if it contains a listed slur or obscenity, in any mix of capitals. The list, in site/src/rules/rudeness.stet, is short and can't be complete.

- No name is rude. A moon that's naming itself takes another name instead. This rules out some innocent names, such as "Titan" and "Cassie".
- No misprinted word is rude, though the author's own words are always allowed when they're spelled right. A stand-in that would make a listed word is passed over. If no other will do, as when "quantity" lacks its "q", the word is left empty and its letters go on to the later words.
- The line of letters that the gramophone prints is never rude. A letter that would finish a listed word is left out of the line, but still sounds its note and stays in the ring.

### Show me and the keyboard

- Show me can sweep the ring clean. Once the prose has stopped crumbling, 40 sweeps, five seconds apart, leave nothing loose, on every figure and either paper.
- Its usual sweep spirals outward, and in Figure 8 starts on a twin's far side, where it gathers most. If the ring hasn't lost a quarter since its last sweep, it goes after the innermost fragment, or right round both twins.
- It blots with the moon that has the most letters, of those that could print. It doesn't offer to pull a moon that's still drifting back from the column.
- The keyboard can't aim, choose its target or put the gramophone's needle back. A pointer can drag the needle to its rest, where it plays nothing.
- The keyboard's buttons never cover the RETURNED stamp.

### The book and the screen

- Each page stays as it was left, until the book is reloaded or the pupil takes a fresh copy. "Fresh copy" doesn't ask first.
- There are two papers: a wide one, and a tall one for upright screens such as a phone's.
- On a phone, trailing sentences pass behind the caption and the inventory, so those stay readable. On one that's 390 pixels wide, loose letters are in type of at least 11 pixels.
- The book may shrink to fit when the browser zooms. The tabs may scroll on the smallest phones, and a narrow window may scroll slightly sideways.

## What is proved, and what is only tested

    stet prove
    stet test                # This takes a few minutes, and needs Chromium.
    slow/phone_caption.py    # `stet test` doesn't run this one.

The main claims are on the types Ring and World, so they bind every frame and gesture, including any that's added later. The proofs about the page assume that Stet's vars and views behave as its experimental model says. One about Show me assumes that some of Stet's library works as its authors say.

In the proofs, "rude" means that the page's search finds a listed word. It's only tested that the search finds them anywhere, in any mix of capitals.

### Orbits

These things are proved:

- Of two orbits at least a hundredth of a unit apart, the inner is faster, both in angle and in distance.
- Once a fragment is in a planet's ring, it goes round at just the rate for its radius, for just the time that each frame is given. Nothing else turns it.
- Of two fragments that join a ring together, one that stays at least that hundredth further out never overtakes the other.

It's only tested that this makes a ring, and that a frame is given the right time. So is the place where a fragment joins a ring, whether it has crumbled or been handed over by a twin.

### Ice and letters

These things are proved:

- A page always has its 900 grains of ice, and as many of each letter as there are in its prose and the word "Moon". The inventory's totals come to just that, so its "Lost" is 0.
- Each frame asks the canvas to draw every grain, letter and label where it is, and every sentence that's still in place, and doesn't wipe them afterward.

It's only tested that those marks leave ink that can be seen, and one thing may pass in front of another. The tests read back ice, letters, moons and labels on Figure 4, and the ring on the other figures. It's also only tested that debris ends up on the paper, and how the inventory divides its totals and shows them.

### Clumping and merging

These things are proved:

- After any frame or gesture, no fragment that has settled outside the circles is still loose. One that's rising fast, or falling back, hasn't settled. None ever leaves the ring from inside its planet's circle.
- Until it shatters, the printed moon has just its own ice and the label "Moon", so whatever clumps is in a new moon. No frame makes another printed moon.
- After any frame or gesture, every new moon with a letter from A to Z has a label, unless the tide is already stretching it.
- A moon swallows one with more pieces only while it's held, and after its press has become a pull.
- As moons move and merge, a hand that held one still holds one, unless the tide has caught a moon.

It's only tested that sweeping throws fragments out, that they settle, and that moons merge without straying into a circle. So is the point at which a press becomes a pull.

### Names

These things are proved:

- No new moon's name is ever rude, or "moon" in any mix of capitals, whether the moon or the pupil chose it. A name is made of its moon's own letters from A to Z, and one that the pupil gives has at most eight.
- A name that the pupil gave stays on a moon until they change it, or a moon of that name is swallowed, shatters or prints. The proof doesn't tell two moons of the same name apart.
- Entering a name, closing the field or opening it by keyboard changes no word, fragment or apparatus, no other moon, and no moon's place or speed.
- Letting go of a new moon's label that was pressed and not pulled prints nothing, and fires no moon.

Opening the field by a click can change other things. The moon is held still while the button is down, which changes when it meets other moons.

It's only tested that a name is accepted at all, which letters it gets, and when a moon tries another. The same goes for which moon a press takes, which moon the field is for, when the field closes, where it sits, the focus, the label's size, and a name lasting while its page is turned away.

### Reprints

These things are proved:

- Letting go changes no word that's in print, and none in a sentence that's on a thread.
- Every word on a page is always either empty or of its original length. It's spelled as the author had it, or else it isn't rude.
- While a sentence's ink is wet, the ring and loose labels can't pull it out of place.

It's only tested that anything is printed at all, which words and letters are chosen, and where they sit and in what color. So are the 30 seconds of drying, the moon's way back, the count of misprints and the stamp.

### Plucks and fingers

These things are proved:

- With 150 or more loose, letting go of a thread that has been drawn 150 units leaves at least 20 fragments flying outward.
- A finger pulls no sentence loose by landing, by moving or by being interrupted.

It's only tested that Show me draws a thread that far, that those 20 weren't flying already, how far they get, and that a pluck in the thick of the ring isn't too strong. It's also only tested that the page tells a finger from a mouse, that scrolls and pinches interrupt it, and that a tap or a sideways drag still picks.

### The rest

These things are proved:

- The gramophone never holds a rude line, since each line is checked before it replaces the last.
- Once the caption has something to say, only graver news can delay its next line.
- The rules, the drawing and the handlers never panic, and moving a page on by a frame always ends. That doesn't cover the browser throwing an error, running out of memory or refusing a canvas.

Everything else is at most tested. That includes the stretching and shattering, words sliding and crumbling, their ghosts, the captions, the apparatus, the gestures, Show me and the example above. slow/phone_caption.py checks in pictures that no thread crosses a phone's caption or inventory. The rest of the drawing, including the gramophone's line, was only checked by eye.

## The code

- site/src/rules has the simulation and its claims, with no vars or views. Start at the claims on Ring (ring.stet) and World (world.stet). World's parts, in world/, have the frame, what's under the pointer, the gestures, reprinting and naming, each with its tests beside it.
- In the same folder, stock.stet moves ice and letters from place to place, and hold.stet says when a press becomes a pull. show_me.stet and sweeps.stet plan the printed hand's routes. logbook.stet and wording.stet are only for the proofs.
- site/src/drawing paints the page on two canvases, and drawn.stet says what a frame has to show.
- site/src/book.stet has the state, and app.stet, picture.stet and name_field.stet have the views. Their tests run in Chromium, and session.tests keeps a simulation in step with a tab.

A spec function or a test's plain model may look just like the code that it checks. Keep them apart, so that one slip can't change both.

The page uses Stet's look, tabs, icons and floating panel. It leaves out widgets/dialog and the popover in widgets/menus, since the name field isn't modal and has no button of its own. It leaves out extra/data_table, since the inventory is one line and not a table. Nothing pans or zooms, so it has no use for extra/gestures, and Escape is its only shortcut, so it has none for widgets/shortcuts.
