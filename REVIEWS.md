# Reviews

## 2027-01-09, at 05d0800

One small bug. None was found in the puzzles, the hints or the pencil's reasoning.

### The bug

**After a click on a beat's number, a key changes a note that the player never selected and can't see.**

- *Input.* Open Anthem No. 1 in a window 1400 wide. Ink 3 at Treble, beat 1, and reload, so that no note is selected. Scroll right, click beat 27's number to hear its chord, and press Backspace.
- *Right answer.* Nothing is rubbed out. How to play says that Backspace rubs out "the selected note", and there is none. Without the click on the beat, Backspace does nothing.
- *What it did.* It rubbed out Treble, beat 1, which was some 640 pixels off the left of the screen, and saved that. The score didn't move. The card changed to "Treble, beat 1", and "103 to go" became 104. Undo is offered, but a reload makes the loss final.
- *Likewise,* pressing 6 in place of Backspace inks a wrong 6 there, and in Lesson No. 1, C after a click on beat 7 plays beat 1.

### For the owner to decide

Each of these was seen. All but the first and the last two are gaps that README.md or a claim names.

1. **On a phone held sideways, the card hides the sentence that "Ink that" acts on.** At 844 × 340, in Lesson No. 1, pencil 4 at Bass, beat 8. The buttons leave 33 pixels for the words, so "So it's 1." is wholly out of sight until that strip is scrolled. At 667 × 375 a third of its height shows. Upright phones are fine.
2. **"So it's…" is false, with no warning, when wrong ink hasn't yet broken anything.** In Lesson No. 1, ink 6 at Treble, beat 3, which isn't red, and pencil 5 at Tenor, beat 3. The card says "So it's 2." and offers "Ink that", but the song has 5. The card never says "if your ink is right".
3. **A red latest trial isn't always spoken of,** though the last ticket asks for that. It's the question at the top of README.md, and its example does just what it says.
4. **Redo repeats Start over without asking.** Win, start over, Undo, Redo and reload, and the ink is gone for good.
5. **A hint that supposes shows more than its sentence does.** At Anthem No. 1's first standstill, before Explain, it outlines Treble, beat 17, and lights "Short leaps". Those come from following the wrong reading. They name no pitch, but the claim that a hint gives nothing away doesn't cover them.
6. **A save that's been cut short loses the whole tunebook, and the page says nothing.** This took editing the save by hand. No crash did it.
7. **A mistyped link silently opens another tune.** `?tune=Hymn-12`, and `?tune=hymn-12.` with a sentence's period, open Lesson No. 1 for a new visitor.

### What was tried

All of it ran on the built page in Chromium. Nothing was judged by ear.

- **Every one of the 29,997 tunes** was read off the page, and solved by a separate solver that was written from the printed rules. Each has exactly one answer. The slowest took 0.7 s to open.
- **About 38,000 random moves** in 120 tunes were compared with a separate model, for ink, pencil, each "?", red notes, the card's conclusion, the pencil's buttons, hints, Undo, Redo and winning. They never differed.
- **Doing things twice.** Double clicks and taps on "Ink that" at six widths, double clicks on Hint, Start over and Turn the page, and a held Enter on Hint. Keys behind each of the help, the square and the Start over question, and the square opening over that question. None lost work.
- **Saved work.** A killed browser, a press before its work had come back, three tabs opened together after a crash, Back to a cached page, a frozen tab, blocked storage, and a tunebook of 3,000 tunes. No earlier work was lost, though after a crash the bare address may open an older tune than the last one played. Two tabs lost a pitch only when both were pressed at the same instant, and not 20 ms apart.

## 2027-01-09, at 7921c4b

A second review of the same code, which looked where the first didn't: at the square, the sound, touch, display settings, and saves from earlier versions. It found one more small bug. The first review's bug and questions still stand.

### The bug

**On a small phone held sideways, a swipe doesn't reach the square's buttons.**

- *Input.* On a touch screen of 667 × 375, win Lesson No. 1. The square opens, and the choir sings. Swipe up to find Hush, Turn the page or Close.
- *Right answer.* The buttons are in sight, or a swipe brings them there, as it does at 844 × 390 and on an upright phone. They're the way to quiet the choir and to go on.
- *What it did.* The drawing filled the dialog, with the altos' side cut off, and with no words or buttons in sight. The buttons' lower edge was 217 pixels below the dialog's. Swipes from the middle, and from most of the border, scrolled nothing. Only three of eleven starting places worked, all within 5 pixels of the dialog's edge. 640 × 360 is as bad.
- No work is lost. A tap outside closes the square, though nothing says so.

### For the owner to decide

Each of these was seen.

1. **Another tab can end the Undo that Start over promises.** Open Lesson No. 1 in two tabs, with 22 pitches in ink. Start over in the first. In the second, pencil one pitch and undo it. Undo is now off in both, and the 22 are gone for good. The question and README.md say that Undo lasts until you reload or leave the tune, and the first tab did neither.
2. **"Sing it so far" pulls the page back to the beats' numbers on every beat.** At 844 × 390, in Anthem No. 1, scroll down to the tenor and the bass while it sings. The next beat takes you back to the treble and the alto, with Stop just above the screen. So the lower voices can't be followed as they're sung.
3. **In high contrast (forced colors), the staves have no lines, and a selected note isn't shaded.** Short leaps, step and leap are all explained by lines and spaces. A broken mark also looks just like an untried one, though its notes keep their red rings.
4. **A tab that still has the first version open loses its work without a word,** once today's version has saved anything. Four pitches that it wrote after that were missing when today's version opened the tune. README.md names this gap, and it matters only if that version was published. A tab from just before the pencil did no harm, though README.md says that it drops all pencil: it said that it couldn't save, and the pencil stayed.
5. **Chords that have ended can go on loading the sound.** With a chord every 0.4 s, Chromium's audio load rose from about 20% to 70%. After a burst of hints, it was still 66% after 15 s of silence. It fell behind only at a held key's pace, but a slower device may crackle sooner.

### What was tried

All of it ran on the released page in Chromium, with touch and screens emulated. Nothing was judged by ear.

- **The singing in the square,** for 12 tunes in all four keys and all three levels. Every pitch that was scheduled matched the score and README.md's ranges. The first 32 s were recorded from six places in the square, and never clipped. From the middle, each of those notes was in tune.
- **About 4,500 random clicks, taps and keys with the sound on,** including changes of tune in mid-song. The wheel, the strip, the lines between notes, the square's line of music, the open tune's badge and the address always agreed with the score, and nothing panicked.
- **Every hint of Anthem No. 1 at six screen sizes.** The hinted note and the hint's button were always in sight.
- **Double clicks and taps** on the buttons that close the tunebook, the help, the Start over question and a hint, and on the strip, at six sizes. None wrote a pitch underneath.
- **Saving.** Full storage gives a notice, and play goes on. Saves made by the first version, and by the one before the pencil, open with their ink.
- **Odds and ends.** Undoing 103 steps, dragging out of the square, large type, Caps Lock, shifted digits, and links with odd or huge numbers. With a Russian layout, Ctrl+Z works but the H key doesn't.
