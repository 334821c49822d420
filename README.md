# Four Shapes, Seven Notes

This is a puzzle in which you recover a four-part song from its note shapes, and then hear it sung from the four sides of a square. Most shapes could mean two pitches. The other voices and a few printed rules settle which, so you need no ear and no taste. The page composes its own tunes and synthesizes its own singers.

## Running it and playing

    stet run --watch    # serves it at http://127.0.0.1:8080
    stet release        # writes the site to site/dist

A first visit opens Lesson No. 1, "Morning Hollow", with 27 notes to go. An open note is a hollow pair of numbers, which are its two *readings*, and you press the one that fits. The *card* beside the score comments as you go.

1. The bass's last note is a triangle, so it's 1 or 4. The bass has to end on 1, so press the 1. There are 26 to go.
2. The alto's first note is an oval, so it's 2 or 5. Press the 2. It turns red, and the card says "Alto, beat 1: 2 clashes with the tenor's 3." Press the 5 instead, and the red goes.
3. Press **Hint**, which points to Treble, beat 1. Press **Explain**, and the card says "It's 3, because 6 clashes with the alto's 5." Press **Write it in**, and there are 24 to go.
4. Press **Pencil**, and try 4 for the tenor's last note. It gets a "?" and turns red, and the card ends with "You supposed 4 at Tenor, beat 8. So it's 1." Press **Ink that**, and there are 23 to go.

Turn Pencil off, and carry on until the song is whole. The square then opens, and you can walk about in it while the choir sings. Along the way, a beat's number plays its chord, and **Sing it so far** sings all that you have. **How to play** has more examples, and lists the keys.

## The rules

### Shapes, harmony and marks

Every pitch matches its shape. A triangle is 1 or 4, an oval is 2 or 5, and a rectangle is 3 or 6. The tunes are all in major keys, so a diamond is always 7.

Each voice keeps to seven neighboring notes, so a number names one pitch. From the bottom up, the treble's run from 6 to 5, the alto's from 3 to 2, and the tenor's and the bass's from 7 to 6. The tenor's 1 is the key note, the bass's is an octave lower, and the other two are an octave higher.

The page prints four rules of harmony, which are this puzzle's own and not a textbook's:

1. **No clashes.** Two voices never sing neighboring numbers on one beat. 7 and 1 are neighbors too.
2. **Firm bass.** No voice sings a 4th above the bass.
3. **Short leaps.** A voice moves at most four places at a time, counting lines and spaces.
4. **Come home.** The bass ends the song on 1.

The setter adds marks wherever two readings survive. *Stay*, *step* and *leap* lie between a voice's notes. *Same*, *3rd*, *4th*, *5th* and *6th* lie between two voices, and leave octaves aside.

### The tunes

A lesson has 8 beats and a hymn has 14. In those a single rule or mark always settles another note, even if that takes more marks than they strictly need. An anthem has 28 beats, and sometimes you have to suppose a pitch and see what it breaks. Two lessons may share a song, and a lesson may have no interval marks.

Each level has 9,999 numbered tunes, and the address names the open one, so you can send it to a friend. A level and a number name the same song and sheet for good. A new kind of tune would get a new name, so links and saves need no version.

### Ink and hints

The pitches that are given, and those that you write with Pencil off, are *ink*. Only ink counts for winning, for "to go" and for the tunebook's badges. Pressing a pitch again rubs it out, but coming back to one first selects it. A finger that lands on a written note's hidden reading only selects the note, and shows that reading.

Backspace, Delete, the digits and C act on the note that has the focus. When no note has it, they act on the selected note, and do nothing if there's none. The focus alone doesn't select a note, and neither does a beat's number.

A hint first says where to look, and names neither of the note's pitches. Explain says which it is and why, and only then can it be written in. If you have a wrong pitch in ink, the hint points to that instead, and offers to rub it out. Hints see ink alone, and act on ink even while Pencil is on, so writing one in replaces that note's pencil. A hint closes at any change, in pencil too.

### The pencil

The Pencil button or the P key turns the pencil on, and it's off when a tune is opened. While it's on, you write and rub out in pencil, and inked notes are left alone. While it's off, pressing either reading of a penciled note inks that reading, and Backspace rubs it out. Red notes, marks, complaints, the wheel and the singing treat pencil like ink.

Pencil is kept in the order written, and a note that's changed goes last. A penciled pitch *follows* if some one rule or mark rules out its other reading, given all the ink and only the earlier pencil. For this, an open note could be either reading. Any other penciled pitch is *supposed*, and bears a "?". This is worked out afresh after every change.

Your *latest trial* is the last supposed pitch, with all the pencil written after it. It *fails by itself* if a rule or a mark is broken by just the ink, that supposed pitch, and the pencil that follows from those, taken in any order.

When a rule or a mark is broken, but none by ink alone, the card draws one of three conclusions:

- If no pitch is supposed, it says that the ink has a mistake.
- If just one is, or if the latest trial has a red pitch and fails by itself, it says "So it's…", and names the other reading of the last supposed pitch.
- Otherwise it says, for example, "You've supposed 2 pitches, so this doesn't show which is wrong." An earlier guess may be the wrong one, and the card says the same whichever it really is.

**Ink that** inks the reading that the card names, and rubs out the latest trial. Earlier pencil stays, in its order. It's the card's first button, and isn't offered while a hint has the card. **Ink the pencil** inks all of it, right or wrong, and **Rub out the pencil** removes all of it. Neither asks first.

### Undo and saving

Each pitch that's written or rubbed out is one step of Undo, and so is each of the pencil's three buttons. Undo restores the pencil's order too. Turning Pencil on or off isn't a step, and a win can't be undone, however it came.

Undo lasts until you reload or leave the tune, so **Start over**, which rubs out both ink and pencil, asks first. Redo may repeat one that you agreed to, without asking again. Apart from Start over, Undo and Redo, no button takes more than one pitch of ink.

Your ink, your pencil and its order are kept in the browser, even through a crash. The **Tunebook** lists each tune that you've begun, even if only in pencil. Once you've had a tune's whole song right, it stays recovered, and counts once however often you play it again. During a replay its badge keeps its color, and reads "Recovered · 27 to go" or "Recovered · Has a mistake". The replay is otherwise an ordinary puzzle, with hints, and the square opens when you win it again.

### Screens

On any screen, the score follows Sing it so far sideways, and the singing never moves the page up or down.

A *small phone* is a touch screen of 320 × 568, 360 × 640, 375 × 667, 640 × 360, 667 × 375 or 844 × 340. On one, the page fits the screen's width, and no button is out of reach. The card takes at most 45% of the height, and all of its buttons are in sight. Its words may scroll, but whenever Ink that is offered, the sentence that it acts on shows whole. The square opens with its whole drawing and its buttons in sight, and only its words and its line of music scroll.

In light and dark high contrast (forced colors), each staff has its five lines, and the selected note is shaded and framed. An untried mark is boxed, a kept one is bare, and a broken one is solid. The sung beat, the strip below the score, and the rules that are broken or cited show there too.

## The limits

- **"So it's…" trusts your ink.** If you have a wrong pitch in ink, even one that isn't red, it can be wrong too.
- **A supposing hint keeps its highlights.** Even before Explain, it outlines the notes and lights the rules that its wrong reading leads to.
- **A change from another tab ends Undo** for that tune, even the Undo of a Start over.
- **A save that can't be read is an empty tunebook.** The page doesn't say so.
- **A link that names no tune acts as the bare address.** It opens the tune that you last worked on, or Lesson No. 1 if there's none.
- **The notice that work can't be saved covers the card's buttons** on a small phone, until you dismiss it.
- **A quick run of chords keeps loading the sound,** even after they've ended. A chord every 0.4 seconds took Chromium's audio load from about 20% to 70%, and a burst of hints left it at 66% after 15 seconds of silence. It fell behind only at a held key's pace, but a slower device may crackle sooner.
- **An earlier version that's left open in a tab can't save over what it doesn't know.** Once any tune has pencil, a tab from before the pencil says that it couldn't save. The pencil stays, and that tab's new work is lost. A tab of the very first version says nothing, but its work is lost too, once a later version has saved.
- **An earlier version that's published again does save over it.** One from before the pencil keeps the ink, and drops every tune's pencil. One from before replays keeps other tunes recovered, but not the one that it's playing.
- **The page has been tried only in Chromium.** It's written in Stet, whose pages are experimental.

## What's proved

The proofs are about the code that works things out. That the page hands that code the right things, and shows, words, saves and sings its answers, is only tested. They don't rule out a panic or a call that never ends, except where they say so.

**The puzzle**

- The shapes, the voices' ranges, the four rules and the marks mean what's said above, and deductions use exactly those rules and the tune's marks.
- A puzzle's song keeps every shape, rule and mark, and no other song does. This is checked as each puzzle is set, by a solver that's proved never to rule out a song that fits. A draft that fails is thrown away.
- No pitch of the wrong shape can be written or loaded. Only diamonds and printed pitches are given, and they never change.
- You win exactly when you have the whole song in ink.
- A rule or a mark counts as broken just when the pitches on its notes break it. So nothing is broken while all your pitches are right.

**Hints**

- Until you've won there's always a hint, whatever order you work in, and only an anthem's hint ever supposes. The search for one always ends, and never panics.
- A hint's pitch is always the right one. It points to a wrong pitch exactly when the ink has one, and takes no notice of pencil.
- The rule or mark that a hint cites settles the note by itself. If it supposes a pitch, each step follows from those before it, and they end at a rule or a mark that can't be kept.
- A hint's opening sentence is the same whichever pitch is right, apart from the rule or mark that it names. That the rest of the card names no pitch is only tested, and nothing is proved about what the highlights give away.

**The pencil**

- Writing or rubbing out pencil leaves your ink as it was, and pencil is only on notes that have no ink.
- The pencil's order, which pitches are supposed, and which conclusion is drawn are exactly as said above.
- While your ink is right, "So it's…" gives the song's pitch, and your ink is never blamed.
- Ink that does what's said above, and changes no other ink. Ink the pencil takes no ink away.

**Sound and saving**

- Each voice sings only pitches that the choir was handed for it. It's only tested that those are your pitches and never the answer, and that each is sung on its beat and in tune.
- What's saved of a game gives back the same ink, and the same pencil in order. A tune's name in a link gives back its level and number.
- Saving one tune leaves the others in the tunebook as they were, and lists this one just once. It's marked as recovered exactly when its whole song is right, or it was recovered already.
- Start over acts only after you've said yes. Nothing is proved about Undo or Redo, or about how much ink another button can take.

## What's only tested

- `test/every_tune.sh` sets all 29,997 tunes in native code, and compares them with the fingerprints in published/. Nine are also opened in the page. A few anthems are checked to need supposing, and to have no interval mark to spare.
- The printed rules, the sentences of hints and complaints, and the example above are read back and checked.
- Plain models check the pencil's "?" and conclusions, which note a key acts on, and Undo and saving in two tabs. The pencil is also tried wherever Anthems 1 to 20 need supposing.
- Page tests try touch, links, each button's cost in ink, and where readings and marks lie on the staves. After each event, it's checked that the game belongs to the open tune, and that a hint still fits its note.
- Scripts check how shapes and pencil are drawn, that whatever Tab stops at can be seen, and that the score doesn't shift or cut anything off. They also emulate small phones and high contrast, and kill Chromium in mid-game.
- Every note of every key is compared with A = 440. A recording of the first lesson is checked for pitch, loudness, stopping, each voice's side, and walking up to a side.

Nothing checks that the sung syllables sound like fa, sol, la and mi, and nobody has yet judged the voices or the tunes by ear. The earlier versions in the limits were tried by hand.

To check it all, run `stet prove --thorough` and `stet test --thorough --scripts`.

## Where the code and its tests are

The code is in site/src. Each file begins by saying what it's for, and a view's styles are in the .css file of the same name.

| Part | Files |
|-|-|
| What a puzzle is | scale, voices, clues, marks, harmony, sheet, puzzle |
| Solving and hints | solver, reasons, standstill, hints |
| Composing and setting | melody, arranger, tune, setter |
| A game, and its record | game, pencil, saved_game, tunebook |
| The page's state | session (the open tune, its changes and Undo), saving, selection, writing, keys, shown_hint, sound, finale |
| Singing | playback, performance, square, choir, meeting_house, singers |
| The page | app, tune_heading, score, heads, overview (the strip), coach (the card), words (its sentences), rules_card, wheel |
| Its dialogs | help, contents (the Tunebook), finale_dialog, square_view |

In the code, `ink` and `pencil` are as above, and `pitches` is both together.

The tests of x.stet are in x.tests, and their shared helpers and samples are in site/src/support. Four files are named for a subject instead: coach_conclusions.tests, other_tabs.tests, two_tab_model.tests and phones.tests. The scripts in test/ run the built page in Chromium, for what a page test can't see or hear.

If `test/every_tune.sh` fails after a change to the composer or the setter, mend the change, and not the fingerprints. Keep each spec function and plain model apart from the code that it checks, however alike they look.

The tunebook is saved in storage's `:unsent` area. One that the first version left in `:local` is read until the next save.

The page uses Stet's look, icons, dialogs, tooltips, shortcuts and undo. It leaves widgets/tabs, since a level opens another tune and has no panel of its own, and widgets/list_keys, which moves along one axis where the score has two.
