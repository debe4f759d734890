# Reviews

## Still open

The reviews below are as they were written. All their questions have been settled, and README.md has the rulings. These three bugs are left:

- **Pulling a new moon's label can fire the printed moon behind it** (the first review's bug 2). A label can lie over another new moon in the same way.
- **"Name" and the buttons beside it ignore the mouse while they're showing** (its bug 4).
- **On a tablet, plucking a sentence where it crosses the prose does nothing** (the second review's bug 3). The browser takes any upward or downward drag there for a scroll, even if the page fits, so such a drag doesn't pick a sentence either.

## 2027-01-08, at 57f4b5d

I played the built page in Chromium by mouse, keyboard and emulated touch, in windows from 320 to 2,560 pixels wide. I tried odd names (accents, emoji, markup, blanks), renaming, a double click, a moon swallowed mid-name, turning away and back on the other paper, and a moon of 553 letters. I earned the stamp on every figure, and read it and the keyboard's buttons on both papers.

I also ran 80 random sessions against the rules, on every figure and both papers, with 800 plucks. Nothing was lost, no name or misprint was rude, no pluck was a dud, and no moon strayed into a circle. I didn't try the sound, another browser or a real phone.

Unless it says otherwise, each input starts on a fresh Figure 4, in a window of 1456 by 956, at ten frames a second. "Pull", "pick", "sweep" and "play" are Show me's.

### Bugs, worst first

**1. Clicking one moon's label can destroy the name that the pupil gave another.**

- Input: pull, and sweep 100 seconds later. After 8 more, use the keyboard's "name" to enter "Harold". After 5.5 more, the small moon "tOat" is about to touch it. Click the label "tOat" for a tenth of a second, without moving, and press Escape.
- Right: the large moon swallows "tOat" and is still "harold", as happens without the click. "Naming a moon changes nothing in the figure or the prose but that moon" must hold.
- Seen: "tOat", of 15 pieces, swallows "harold", of 653. The field opens on "moanh", and "harold" is gone, though nothing was typed. The click has to come in the last fifth of a second before they meet.

**2. Pulling a new moon's label can fire the printed moon behind it.**

- Input: pick, and sweep 25 seconds later. After 30 more, use "name" to enter "Partyhat". After 0.6 more, the label "parthat" lies in front of the printed moon. Click its last letter, at (1174, 247) in the window. Or drag from there to (1244, 187), and let go.
- Right: the click opens the field, and the drag fires "parthat". README.md says that new moons pass in front of the printed one, and that any part of a label can be pulled.
- Seen: the click opens nothing, though one on the label's middle does. The drag fires the printed moon, which shatters, and leaves "parthat" whole. There's about half a second of this on each lap, with a moon's own four-letter name too.

**3. On a phone, a tap that slips by 3 pixels fires the moon, and opens no field.**

- Input: on a touch screen of 390 by 844, pick, and sweep 30 seconds later. After 20 more, touch the middle of the label "Noan", move 3 pixels, and lift a tenth of a second later.
- Right: the field opens, since tapping a label without pulling it names the moon. A finger often slips that far, and Chromium itself reports the gesture as a click.
- Seen: no field opens. The moon is twanged, and "Do not pull the label back and let go" is ticked. It's the same at 4, 6 and 9 pixels, which Chromium also calls clicks. At 0 to 2 the field opens.

**4. "Name" and the buttons beside it ignore the mouse while they're showing.**

- Input: pull, and sweep 100 seconds later. After 8 more, Tab to one of the exercises' Show me buttons, so that "Nor may you pick name" appears. Click "name" with the mouse.
- Right: the field opens. The button is in plain sight and is available.
- Seen: the row vanishes, and no field opens.

### For the owner to decide

- **Should the gramophone's line of letters avoid the listed words?** In Figure 7, pull, and play 100 seconds later. In large type under the ring, it prints “rattthpha.tbceooanuseegtfw” after 20 seconds and “td.entteceimsmelhabshiten.” after 102. Each soon scrolls away. Your rulings cover only names and misprints.
- **Should a named moon lose its name to one that looks smaller?** The moon with more pieces in its body wins, and a label's letters don't count. In the page, "parthat" (18 letters, radius 17.7) was swallowed by a plain ball of ice (30 grains, radius 15.5), and the result called itself "toen". In the rules, a moon whose six letters were all on its label, "Harold", was swallowed by one grain of ice, and became "Hoad". README.md allows any swallowing, but the ticket's cases have only a larger moon do it.
- **Should innocent names be refused?** "Nigel" gets "That name is not available." README.md says that this is deliberate, and the last ticket's note asked you too.
- **Is a slight sideways scroll acceptable in a narrow desktop window?** At 600 by 900, with a scroll bar that takes up room, the page is 8 pixels too wide.

## 2027-01-08, at a17d0fc

I looked where the review above didn't, and didn't retry its bugs. The code is the same.

In Chromium, by emulated touch, I scrolled, pinched, turned a phone in mid-gesture, and played on a tablet. I also tried letting go outside the window, repeated resizing and page turns, 30 to 240 frames a second, dark mode, forced colors, browser zoom, and leaving Figures 5, 6 and 8 for twelve minutes. I measured the sound, which didn't clip, and stopped when it was turned off.

Against the rules, I ran 80 random sessions of Show me, on every figure and both papers. Every pull, fling and blot did its job, nothing else fired or printed a moon, and no trailing letter left the paper. I didn't listen to the sound, or try another browser or a real touch screen.

"Pull", "pick", "sweep" and "blot" are Show me's. Places are in the window's pixels.

### Bugs, worst first

**1. On a phone, scrolling the page tears a sentence out of it.**

- Input: on a touch screen of 390 by 844, open a fresh Figure 4. Touch the prose at (195, 609), and swipe 200 pixels up, in steps of 10, to reach the exercises.
- Right: the page scrolls, and the prose stays. The pupil hasn't picked anything, and the exercises can only be reached by scrolling.
- Seen: the page scrolls, and "A planet pulls harder…" comes loose, and crumbles into 52 letters. The caption says "The pupil will stop picking at the text." Steps of 12, 20, 25 and 40 pixels do the same, and so does a pinch to zoom. Steps of 4, 8 and 16 don't.
- It also undoes finished work. On a Figure 6 that had been reprinted with 0 misprints, the RETURNED stamp was just out of sight below. The same swipe, to see it, pulled a sentence loose and took the stamp away.

**2. Show me's sweep can miss the last letters over and over, so the keyboard can't finish the reprint.**

- Input: on a fresh Figure 4, at 1456 by 956 and 60 frames a second, pick. After 31 seconds, sweep ten times, 5 seconds apart. Sweep 50 times more, 2 to 8 seconds apart, and then blot.
- Right: the ring is swept clean, and the blot earns the stamp. README.md says that Show me does the exercise for you, and is how to play by keyboard.
- Seen: two letters are loose after the sixth sweep, and one still is after the sixtieth, though the button is available throughout. The last word stays empty, and there's no stamp. One sweep by mouse then gathers the letter, and the next blot earns the stamp.
- It's common. In the rules, 53 of 120 such runs still had something loose, after a pick and 60 sweeps, or a pull and 120. That happened on every figure but 6. A comment in app.tests mentions the gap, but README.md doesn't.

**3. On a tablet, plucking a sentence where it crosses the prose does nothing.**

- Input: on a touch screen of 1180 by 820, open a fresh Figure 4, and pull. After 12 seconds, touch the trailing "shown" at (400, 232), draw it 140 pixels straight down, and let go.
- Right: it twangs and throws debris, since "any trailing sentence can be plucked to some effect". There are 904 fragments loose, and that's further than Show me draws it. The page fits the screen, so there's nothing to scroll.
- Seen: nothing is thrown, and the exercise isn't ticked. It's the same at (470, 237), in the margin. The same drag by mouse throws 174 grains of ice out of the ring, and a finger works from (490, 240), at the figure's edge.

### For the owner to decide

- **Should the browser's zoom make the prose larger?** The book shrinks to fit again. At 1456 by 956, its type is 20 pixels on the screen. In the windows that zooms of 150%, 200% and 300% give, it's 18 or 19.
- **Should all five tabs show on the smallest phones?** At 320 by 568, Figure 8's is out of sight, until the row of tabs is swiped sideways.
