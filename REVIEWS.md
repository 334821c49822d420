# Reviews

## 2027-01-09, at 05d0800

One small bug. None was found in the puzzles, the hints or the pencil's reasoning.

### The bug

**After a click on a beat's number, a key changes a note that the player never selected and can't see.**

- *Input.* Open Anthem No. 1 in a window 1400 wide. Ink 3 at Treble, beat 1, and reload, so that no note is selected. Scroll right, click beat 27's number to hear its chord, and press Backspace.
- *Right answer.* Nothing is rubbed out. How to play says that Backspace rubs out "the selected note", and there is none. Without the click on the beat, Backspace does nothing.
- *What it did.* It rubbed out Treble, beat 1, which was some 640 pixels off the left of the screen, and saved that. The score didn't move. The card changed to "Treble, beat 1", and "103 to go" became 104. Undo is offered, but a reload makes the loss final.
- *Likewise,* pressing 6 in place of Backspace inks a wrong 6 there, and in Lesson No. 1, C after a click on beat 7 plays beat 1.

### For the owner to decide

Each of these was seen. All but the first and the last two are gaps that README.md or a claim names.

1. **On a phone held sideways, the card hides the sentence that "Ink that" acts on.** At 844 × 340, in Lesson No. 1, pencil 4 at Bass, beat 8. The buttons leave 33 pixels for the words, so "So it's 1." is wholly out of sight until that strip is scrolled. At 667 × 375 a third of its height shows. Upright phones are fine.
2. **"So it's…" is false, with no warning, when wrong ink hasn't yet broken anything.** In Lesson No. 1, ink 6 at Treble, beat 3, which isn't red, and pencil 5 at Tenor, beat 3. The card says "So it's 2." and offers "Ink that", but the song has 5. The card never says "if your ink is right".
3. **A red latest trial isn't always spoken of,** though the last ticket asks for that. It's the question at the top of README.md, and its example does just what it says.
4. **Redo repeats Start over without asking.** Win, start over, Undo, Redo and reload, and the ink is gone for good.
5. **A hint that supposes shows more than its sentence does.** At Anthem No. 1's first standstill, before Explain, it outlines Treble, beat 17, and lights "Short leaps". Those come from following the wrong reading. They name no pitch, but the claim that a hint gives nothing away doesn't cover them.
6. **A save that's been cut short loses the whole tunebook, and the page says nothing.** This took editing the save by hand. No crash did it.
7. **A mistyped link silently opens another tune.** `?tune=Hymn-12`, and `?tune=hymn-12.` with a sentence's period, open Lesson No. 1 for a new visitor.

### What was tried

All of it ran on the built page in Chromium. Nothing was judged by ear.

- **Every one of the 29,997 tunes** was read off the page, and solved by a separate solver that was written from the printed rules. Each has exactly one answer. The slowest took 0.7 s to open.
- **About 38,000 random moves** in 120 tunes were compared with a separate model, for ink, pencil, each "?", red notes, the card's conclusion, the pencil's buttons, hints, Undo, Redo and winning. They never differed.
- **Doing things twice.** Double clicks and taps on "Ink that" at six widths, double clicks on Hint, Start over and Turn the page, and a held Enter on Hint. Keys behind each of the help, the square and the Start over question, and the square opening over that question. None lost work.
- **Saved work.** A killed browser, a press before its work had come back, three tabs opened together after a crash, Back to a cached page, a frozen tab, blocked storage, and a tunebook of 3,000 tunes. No earlier work was lost, though after a crash the bare address may open an older tune than the last one played. Two tabs lost a pitch only when both were pressed at the same instant, and not 20 ms apart.
