# Four Shapes, Seven Notes

A puzzle in which you recover a four-part song from its note shapes, and then hear it sung from the four sides of a square. It's a web page that composes its own tunes and synthesizes its own singers. It's written in Stet, whose pages are experimental, and has been tried only in Chromium.

    stet run --watch    # serves it at http://127.0.0.1:8080
    stet release        # writes the site to site/dist

## Playing

A triangle is 1 or 4, an oval is 2 or 5, a rectangle is 3 or 6, and a diamond is 7. Press the reading that fits, and press it again to rub it out. Coming back to a settled note with a finger first selects it, and shows its other reading. A beat's number plays its chord. **Hint** first says where to look, and names neither of the note's pitches. **Explain** says which it is and why, and only then can it be written in. If you have a wrong pitch in ink, the hint points to that instead, and offers to rub it out. **How to play** has an example and the keys.

A lesson has 8 beats and a hymn has 14, and in those a single clue always settles another note. An anthem has 28, and sometimes you have to suppose a pitch and see what it breaks. Each level has 9,999 numbered tunes, and the address names the open one, so you can send it to a friend. Your work is kept in the browser, even through a crash. Undo lasts until you reload or leave the tune, so **Start over** asks first. Redo may repeat one that you agreed to, without asking again. After a win you can walk about the square while the choir sings.

Backspace, Delete, the digits and C act on the note that has the focus. When no note has it, they act on the selected note, and do nothing if there's none. The focus alone doesn't select a note, and neither does a beat's number.

Once you've had a tune's whole song right, it stays recovered, and counts once however often you play it again. During a replay its badge in the **Tunebook** keeps its color, and reads "Recovered · 27 to go" or "Recovered · Has a mistake". Only the tunebook remembers: the replay is an ordinary puzzle, with hints, and the square opens when you win it again.

## Screens

A *small phone* is a touch screen of 320 × 568, 360 × 640, 375 × 667, 640 × 360, 667 × 375 or 844 × 340. On one, the page fits the screen's width, and no button is out of reach.

- **The card** takes at most 45% of the height, and all of its buttons are in sight. Its words may scroll, but whenever Ink that is offered, the sentence that it acts on shows whole. If your work can't be saved, the notice that says so covers the card's buttons until you dismiss it.
- **The square** opens with its whole drawing and its buttons in sight. Only its words and its line of music scroll.

On any screen, the score follows **Sing it so far** sideways, and the singing never moves the page up or down.

In light and dark high contrast (forced colors), each staff has its five lines, and the selected note is shaded and framed. An untried mark is boxed, a kept one is bare, and a broken one is solid. The sung beat, the strip, and the rules that are broken or cited show there too.

## The pencil

The pitches that you choose, and those that are given, are *ink*. **Pencil**, or the P key, turns on a pencil for trying pitches out. It's off when a tune is opened.

- **Writing.** While it's on, you write and rub out as usual, but in pencil, and inked notes are left alone. While it's off, choosing either reading of a penciled note inks that reading, and Backspace rubs it out. A finger that comes back to a penciled note, and lands where its other reading is hidden, only selects it.
- **What follows.** Pencil is kept in the order written, and a note that's changed goes last. A penciled pitch *follows* if some one rule or mark rules out its other reading, given all the ink and only the earlier pencil. An open note could be either reading. Any other penciled pitch is *supposed*, and bears a "?". This is worked out afresh after every change.
- **What it shows.** Red notes, marks, complaints, the wheel and the singing treat pencil like ink. When a rule or a mark is broken, but none by ink alone, the card says what that shows. With no pitch supposed, the ink has a mistake. With one, the note is its other reading. With more, it speaks of your latest trial if it can, and otherwise says that this doesn't show which is wrong.
- **Your latest trial** is the last supposed pitch, with all the pencil written after it. When a pitch of it is red, the card says that the supposed note is its other reading, however many were supposed before, so long as the trial *fails by itself*. That means that a rule or a mark is broken by just the ink, that supposed pitch, and the pencil that follows from those, taken in any order. A trial that's red only on the strength of an earlier guess shows nothing, since that guess may be the wrong one. The card then says "You've supposed 2 pitches, so this doesn't show which is wrong", whichever guess it really is.
- **Ink that** inks the reading that the card names, and rubs out the latest trial. Earlier pencil stays, in its order. It's the card's first button.
- **Finishing.** **Ink the pencil** inks all of it, right or wrong, and **Rub out the pencil** removes all of it. Neither asks first, since only Start over takes more than one pitch of ink. Each of the three buttons is one step of Undo, as is each stroke, and Undo restores the order too. As with any win, one that they bring can't be undone. Turning Pencil on or off isn't a step.
- **Ink alone** counts for winning, "to go" and the badges, though a tune with only pencil is listed as begun. Hints see ink alone, and act on ink even while Pencil is on. Writing one in replaces that note's pencil. A hint closes at any change, in pencil too, and Ink that isn't offered while one has the card.
- **Start over** rubs out pencil too. Pencil and its order are saved with the tune.

## The rules

Every pitch matches its shape. The tunes are all in major keys, so the diamond is always the seventh note. Each voice keeps to seven neighboring notes, so a number names one pitch. From the bottom up, the treble's run from 6 to 5, the alto's from 3 to 2, and the tenor's and the bass's from 7 to 6. The tenor's 1 is the key note, the bass's is an octave lower, and the other two are an octave higher.

The page prints four rules of harmony, which are this puzzle's own and not a textbook's:

1. **No clashes.** Two voices never sing neighboring numbers on one beat. 7 and 1 are neighbors too.
2. **Firm bass.** No voice sings a 4th above the bass.
3. **Short leaps.** A voice moves at most four places at a time, counting lines and spaces.
4. **Come home.** The bass ends the song on 1.

The setter adds marks wherever two readings survive. *Stay*, *step* and *leap* lie between a voice's notes, and *same*, *3rd*, *4th*, *5th* and *6th* between two voices, leaving octaves aside. Lessons and hymns may have more marks than they strictly need, so that nothing has to be supposed. Two lessons may share a song, and a lesson may have no interval marks.

A level and a number name the same song and sheet for good. A new kind of tune would get a new name, so links and saves need no version.

## Limits

- **"So it's…" trusts your ink.** If you have a wrong pitch in ink, even one that isn't red, it can be wrong too.
- **A supposing hint keeps its highlights.** Even before Explain, it outlines the notes and lights the rules that its wrong reading leads to.
- **A change from another tab ends Undo** for that tune, even the Undo of a Start over.
- **A save that can't be read is an empty tunebook.** The page doesn't say so.
- **A link that names no tune acts as the bare address.** It opens the tune that you last worked on, or Lesson No. 1 if there's none.
- **A quick run of chords keeps loading the sound,** even after they've ended. A chord every 0.4 seconds raised Chromium's audio load from about 20% to 70%, and after a burst of hints it was still 66% after 15 seconds of silence. It fell behind only at a held key's pace, but a slower device may crackle sooner.
- **An earlier version that's left open in a tab can't save over what it doesn't know.** Once any tune has pencil, a tab from before the pencil says that it couldn't save. The pencil stays, and that tab's new work is lost. A tab of the very first version says nothing, but its work is lost too, once a later version has saved.
- **An earlier version that's published again does save over it.** One from before the pencil keeps the ink, and drops every tune's pencil. One from before replays keeps other tunes recovered, but not the one that it's playing.

## What's proved

These are proved of the code that works things out. That the page hands that code the right things, and shows, words, saves and sings its answers, is only tested. The proofs don't rule out a panic or a call that never ends, except where they say so.

**The puzzle**

- The diamond is 7 and nothing else is. A triangle is just 1 or 4, an oval 2 or 5, and a rectangle 3 or 6.
- Deductions use exactly the four rules and the tune's marks, with the meanings and the voices' ranges that are given above.
- A puzzle's song keeps every shape, rule and mark, and no other song does. This is checked as each puzzle is set, by a solver that's proved never to rule out a song that fits. A draft that fails is thrown away.
- Every pitch that you choose or load matches its shape. Only diamonds and printed pitches are given, and they never change.
- You win exactly when you have the whole song in ink.
- A rule or a mark counts as broken just when the pitches on its notes, in ink or pencil, break it. So nothing is broken while all your pitches are right.

**Hints**

- You can't get stuck. Until you've won there's always a hint, whatever order you work in, and only an anthem's hint ever supposes. The search for one always ends, and never panics.
- A hint's pitch is always the right one, and a pitch that it calls a mistake always is one. While you have a wrong pitch in ink, the hint points to one. Pencil makes no difference to a hint.
- A hint's reasons hold up. The rule or mark that it cites settles the note by itself. If it supposes a pitch, each step follows from those before it, and they end at a rule or a mark that can't be kept.
- A hint's opening sentence is the same whichever pitch is right, apart from the rule or mark that it names. That the card names no pitch until you press Explain is only tested. A hint that supposes also highlights the notes and rules that its wrong reading leads to, and nothing is proved about what those give away.

**The pencil**

- Writing or rubbing out pencil leaves your ink as it was, so it never wins. Pencil is only on notes that have no ink, and keeps its order, with a changed note last.
- A penciled pitch is supposed exactly when no one rule or mark rules out its other reading, given the ink and the earlier pencil.
- The pencil leads to a conclusion exactly when a rule or a mark is broken, but none by ink alone. That conclusion is "So it's…" exactly when only one pitch is supposed, or your latest trial is red and fails by itself. It's always about the last supposed pitch.
- While your ink is right, "So it's…" gives the song's pitch, however many are supposed, and your ink is never blamed. If you have a wrong pitch in ink, even one that isn't red, "So it's…" can be wrong too.
- **Ink that** inks the other reading of the last supposed pitch, and changes no other ink. It leaves just the pencil that was written before that pitch, in its order. **Ink the pencil** takes no ink away.

**Sound and saving**

- Each voice sings only pitches that the choir was handed for it. It's only tested that those are your pitches and never the answer, and that each is sung on its beat and in tune.
- What's saved of a game gives back the same ink, and the same pencil in order. A tune's name in a link gives back its level and number.
- Saving one tune leaves the others in the tunebook as they were, and lists this one just once. It's marked as recovered exactly when its whole song is right, or it was recovered already.
- The page starts a tune over only after you've said yes, though Redo can repeat a Start over that you've undone without asking again. Nothing else is proved about Undo or Redo, or about how much ink another button can take.

## What's only tested

- That the setter always finds a puzzle, and that no tune ever changes. `test/every_tune.sh` sets all 29,997 in native code, and compares them with the fingerprints in published/. Nine are also opened in the page, which runs as JavaScript.
- That an anthem does need supposing, and has no interval mark to spare, which is tried on a few.
- That the printed rules are the ones that deductions use. The tests read each rule's figures off the page, and try it on every two notes of three beats.
- That hints and complaints are worded truly. Each sentence is read back and checked, on generated tunes.
- What's drawn. `test/shapes.mjs` traces each number's outline on the screen, and page tests measure where each reading and mark lies on the staves. `test/focus.mjs` checks that whatever Tab stops at can be seen, and `test/scrolling.mjs` that the score never scrolls up or down, or cuts off a note or a mark.
- Small phones and high contrast, which are emulated. `test/phones.mjs` looks for anything that's out of sight or out of reach, on each screen at all six sizes. `test/singing.mjs` watches the page's height through a whole anthem. `test/contrast.mjs` counts each staff's lines in pictures of the page, and compares the states of notes, marks, beats, rules and the strip.
- Which note a key acts on. Runs of focusing, selecting and keys are played against a plain model.
- The pencil's "?" and findings are also compared with a plain model, and tried wherever Anthems 1 to 20 need supposing. At the first standstill of Anthems 1 to 10, each trial that breaks nothing when it's followed to its end is left standing, and the card has to speak of every red one after it. `test/pencil.mjs` checks that pencil is dashed on the score and the strip, that no "?" is hidden, and that the score stays put when the pencil's buttons appear.
- The keys, touch, undo, links and saving, in ink and in pencil, partly by playing two tabs against a plain model. After each event of a page test, it's checked that the game belongs to the open tune, and that a hint's note is still open, or still chosen if it's a mistake.
- That one Undo takes back all that Ink that or Ink the pencil did, unless it won the tune. Apart from Undo, Redo and Start over, no button takes more than one pitch of ink.
- That work outlasts a crash. `test/crash.mjs` kills Chromium in mid-game.
- The sound. Every note of every key is compared with A = 440. `test/sound.mjs` records the built page singing the first lesson. It checks each note's pitch, the loudness, that Stop stops it, that each voice comes from its own side, and that walking up to a side brings its part out.

Nothing checks that the sung syllables sound like fa, sol, la and mi, and nobody has yet judged the voices or the tunes by ear.

To check it all, run `stet prove --thorough` and `stet test --thorough --scripts`.

## The code

It's in site/src.

| | |
|-|-|
| The rules | scale, voices, clues, marks, harmony, sheet, reasons, standstill, solver, puzzle, pencil, game, hints |
| Composing and setting | melody, arranger, tune, setter |
| Sound | performance, square, choir, singers, meeting_house, playback |
| State | session, tunebook, finale, keys |
| Views | app and the rest, with their sentences in words |

A link or a saved game holds only a tune's level and number. So a change to the composer or the setter mustn't alter even one tune, and `test/every_tune.sh` fails if it does. Mend the change, and not the fingerprints.

The tunebook is saved in storage's `:unsent` area, which outlasts a crash. One that the first version left in `:local` is read until the next save.

The page uses Stet's look, icons, dialogs, tooltips, shortcuts and undo. It leaves widgets/tabs, since a level opens another tune and has no panel of its own, and widgets/list_keys, which moves along one axis where the score has two.
