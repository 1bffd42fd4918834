# Nineteen Notes and More

This page is for a keyboard player who is curious about other tunings. It has a keyboard of star
tiles on which every chord keeps its shape, whether the octave has 12 notes, 19, 31 or as many as
72. She can hold a chord, change the number of notes, and hear sharps part company with flats. The
page makes its own sound.

To start it, run this with Stet and Node installed, and open http://127.0.0.1:8080.

    stet run --watch

To publish it, run `stet release`, which writes the site to site/dist.

Stet's pages are experimental. This one has run only in Chromium, and never with a real phone or
pen. Its sound has been measured, but nobody has listened to it.

## A first chord

1. Press **Major**. Hold comes on, three stars sound, and the list shows them. A cent (¢) is a
   hundredth of a piano's half step, and 5:4 and 3:2 are the ratios of a pure third and fifth.

       C4   lowest note     261.6 Hz
       E4   major third     4 steps    13.7¢ wide of 5:4
       G4   perfect fifth   7 steps    2.0¢ narrow of 3:2

2. Press **31**, among the tunings above the keyboard. The same three stars go on sounding, but the
   third is now all but pure.

       C4   lowest note     261.6 Hz
       E4   major third     10 steps   0.8¢ wide of 5:4
       G4   perfect fifth   18 steps   5.2¢ narrow of 3:2

3. Press **Keep**. The strip under the keyboard shows `C4 E4 G4`, and below it the page says
   "1 of 16 chords kept."
4. Reload the page. It's silent and has 12 notes again, but the strip still has the chord. Press it,
   and the list is as it was in step 1.

The sections that follow give all of the page's rules and limits.

## What must always hold

- An arrow that moves anything raises or lowers every pitch by exactly its step. If there's room,
  the notes land on the next stars that way, and use no [twins](#arrows-and-twins).
- Moving a progression keeps every interval, within its chords and between them, in exact steps in
  every tuning.
- A kept chord comes back on exactly the tiles that she left it on, after any retuning, playing,
  reload or link.
- Opening a link never costs her her own progression. A shared one replaces different chords of her
  own only if she has been asked, and has agreed.
- The tiles never slide under a finger that's on them.
- Scrolling the page, or braking it as it coasts, never changes what she hears.
- Once the page has been still for a moment, no touch on a star is lost.

## The keyboard

A whole step up is the next star to the right, and a half step up is the one below. The 95 tiles
have 35 names, from F♭♭ to B♯♯. The three natural Cs read C3, C4 and C5 under any label, and C4 is
middle C.

She can press the stars with a mouse, several fingers or the computer's keys. The keys go by their
places on a US keyboard, whatever is printed on them, and W is middle C. For a star that has no key,
she can Tab to the keyboard, move the ring with the arrow keys, and press Enter. A finger that comes
down beside the keyboard and slides onto it plays nothing. An interrupted touch, or leaving the tab,
lifts her fingers.

Two stars have the same color just when they're the same step in the octave. With 31 colors or more,
some are close, and more so for a color-blind player, so each tile has its step written on it unless
she picks another label. The fuller the star, the purer its interval from the lowest note. A
sounding star is drawn larger than its target. A line joins a chord's stars, and leaves clear each
name and label that it crosses.

## Holding a chord

Hold, or the space bar, keeps notes sounding after she lets go. She can also pick a ready-made
chord, such as Major, and she can move a held chord by dragging it or with the arrows. The first
Escape silences it, wherever the pointer or the focus is. After Silence or a ready-made chord, a
finger or a key that's still down is ignored until it's pressed again.

A demonstration, a ready-made chord or an entry of the table replaces the held chord. A reload
forgets it, unless she has kept it in the progression.

## Tunings

She can change the number of notes while a chord sounds, with the buttons, the slider's dots, or `[`
and `]`. Middle C is 261.63 Hz in every tuning, and the other notes move around it.

A tuning is refused, with a reason, if its half steps or its sharps would vanish or run backward,
since that scrambles the layout. So 7 and 10 are refused, as well as 13 and 16.

A tuning is offered even if the tiles can't reach all of its steps, and its remark says how many
they do. They reach 35 of the steps of 53. The fifths of 24 come full circle early, so it sounds
just like 12, with no quarter tones.

The wheel shows names meeting and parting, though in some tunings they overlap on it. The table
compares all the tunings, and each of its entries plays an interval.

## The list and the sound

The list has the sounding notes and their figures. It names an interval by all the letters that it
spans, so C4 to D5 is a major ninth, near 9:4.

Purity goes by an interval's size and not its name. It's measured against the nearest ratio whose
odd factors are 9 at most, or 16:15 or 15:8, with octaves left out. The list then doubles that ratio
for each whole octave in the interval's steps, and gives it in lowest terms.

Two names for one pitch sound as one voice, so that they can't cancel each other. A first touch
turns the sound on, and the briefest tap is heard. A chord of any size is loud enough without
clipping, and its notes are equally strong. But as on an organ, a low note's harmonic can add to a
higher note that it falls on, or take from it.

## Demonstrations

The buttons at the top play short demonstrations. One ends as soon as she presses a star, a chord, a
tuning, the tuning slider or an entry of the table, even if that's what it was playing. Hold,
Silence, Play and the held chord's arrows end it too. The press has its usual effect, and then the
chord and the tuning stay until she changes them or starts another.

Label, Sound and Volume leave a demonstration running, and so does editing, moving or pacing the
progression. So does `[` at 12 notes, where it chooses nothing.

## Progressions

**Keeping.** Keep adds whatever is sounding to the end of the strip, as it's spelled. The strip has
room for 16 chords. Pressing a kept chord holds it and chooses it, and the chosen one can be
replaced with what's sounding, shifted earlier or later, or removed. Clear empties the strip.
Neither keeping nor these edits change anything that's heard.

**Undoing.** Undo takes back this visit's edits and moves, one at a time, and never changes the
pace. There's no Redo.

**Playing.** Play turns Hold off, and loops the chords from the first, for 1, 2 or 4 seconds each,
and the strip follows. A new pace begins with the next chord. A pitch that two chords share is
unbroken, even under another name. While it plays she can retune it, move it and play over it, but
the other edits are disabled, including Keep and Undo.

**Stopping.** Stop leaves her own notes, Silence and Escape leave nothing, and Hold holds all that
was sounding. A ready-made chord, a kept chord, an entry of the table or a demonstration stops it
too. The entry is then always held, even if its two notes were just what was sounding.

**Saving.** Her own progression and its pace are saved in the browser at once, and nothing else is.
A reload is silent. If saving fails, the page says so and still plays. A saved progression that
can't be read shows as empty, the page says so, and a copy of its text is kept in the browser.

**Several tabs.** Her tabs have one progression. When one changes it, or its pace, the others show
that, stop playing and forget what they could undo. A tab that's showing a shared one carries on.

## Arrows and twins

The held chord's arrows and the arrow keys move only the held chord. The strip's own arrows move
every chord of the progression, whether or not it's playing.

When any of these would take a note off the keyboard, the notes go to twins. A twin is a star with
the very pitch that a note was going to, in the tuning that's in use. A near miss isn't one, and nor
is the same step in another octave. Dragging, ready-made chords, links and the ring use no twins.

- The whole chord, or the whole progression, changes its spelling together and keeps its shape. Only
  such a move brings a brief notice about spelling. For the progression it's one move, which is
  saved and undone like any other.
- Where there's a choice, it takes the spelling with the fewest sharps or flats, counted over every
  note of every chord that moves. In a tie it takes the sharper one.
- If the whole shape fits nowhere, nothing moves. The held chord's arrow is disabled, and an arrow
  key or one of the strip's arrows says why. That can happen in the middle of the keyboard: with 31
  notes, Barbershop on C4 goes up three half steps, and down just one.

An arrow's notice is in sight at the foot of the screen, or just above any arrows that are there. It
doesn't hide the arrows or shift the tiles. It has no ×, a press goes through it, and a new one
replaces it.

## Sharing

Copy link gives an address for the progression, its pace and the tuning, such as
`/?chords=C4.E4.G4-Cs4.Eb4&pace=2&notes=31`. If the browser won't copy it, the page shows it. A link
opens in silence and is marked as shared, and a bad one is refused whole, with a reason.

Edits to a shared progression aren't saved, so a reload opens the link as it was. Back to mine drops
them, stops the playing and shows her own progression again, but leaves the tuning.

Her own is untouched until she presses Make it mine. That's one edit of her own progression, so Undo
brings back the chords that she had. It asks first if she has chords that differ from those on show,
and says how many would be replaced. Another spelling is another chord, but it doesn't ask about a
pace alone, or the order of a chord's notes.

A double click isn't a yes. Cancel changes nothing, and Escape declines and silences. If another tab
changes her chords while it's asking, a yes brings a new question.

## Buttons and sliders

A spare finger can press a button while others play, but the table's sort headings need a lone one.

A button that goes dead keeps her place if she's working it by keys. Space and Enter then do nothing
until it's live again, and Tab goes on from there. So it is when Make it mine or Back to mine goes
away. After a click, the space bar is Hold.

A finger on a slider is a tap until it has gone 16 pixels, and then a drag if that was more across
than up or down. A tap chooses as the finger lifts, and a drag chooses as it goes. A swipe up or
down only scrolls, and leaves a demonstration running. A touch on a narrow slider may land one dot
off.

## Laptops and phones

At 1366 by 768, the tuning buttons, the tiles, the strip, Keep and Play are in view together. In a
wide, short window the tiles are smaller, to leave room for the strip. On a phone, the tiles and the
list are in view together, the list shows four notes at a time, and the wheel is below the settings.
A phone on its side has a tablet's layout. Keeping never shifts the tiles, and playing shifts
neither the tiles nor the table.

**A phone shows half of the keyboard,** and the Low–High slider chooses which part.

- The keyboard slides if a demonstration, a held chord's arrow or arrow key, a ready-made chord, a
  kept chord or an entry of the table leaves one of the chord's stars out of sight. It goes just far
  enough, and shows the left end of a chord that's too wide. The slider follows.
- It doesn't slide for her own notes, a drag, retuning, Keep or a progression that's playing.
- Nothing slides it while a finger or a pressed mouse is on it, and it doesn't catch up afterward.
  Even Low–High does nothing meanwhile, though the other two sliders work.

**A finger that lands on a coasting page only brakes it.**

- Until it lifts, it plays no star, moves no slider, presses no button and leaves a demonstration
  running. It can still scroll, except from the tiles, where it counts as a finger on them. A lone
  tap on a button is the browser's to judge. The mouse and the keys always work.
- The page counts as coasting for 0.15 seconds after it last moved, whatever moved it, and even if
  it's zoomed in. So a finger or a pen that lands that soon after a coast's end is ignored too. A
  phone that's busy just then hears of the last move late, and the time runs from there.
- Scrolling the strip, the list or the table doesn't count as coasting, and nor does sliding the
  keyboard.

## What is proved

Stet proves these for every number of notes from 5 to 72 and every tile. The files are in site/src.

| Rule | Where |
|-|-|
| Each tuning's fifth is the nearest that it has to 3:2, and every tile's step follows from that fifth and the octave. This is proved in whole numbers, with no rounding. | tuning.stet, tile.stet |
| A tuning is refused exactly when that fifth isn't strictly between 4/7 and 3/5 of the octave. In the others, whole steps, half steps and sharps all raise the pitch, and an octave is an octave. | tuning.stet, tile.stet |
| A refused tuning leaves the tuning as it was, and any other is taken up. Each refusal has a reason, and its last words, such as "F would be lower than E", are true. | dial.stet, tuning.stet |
| Two tiles are given the same colors if they're the same step within the octave, and otherwise have no color in common. | glazes.stet |
| Each pitch in a chord is given just one voice that isn't silent, however many names it has, and those voices all have the same level. The sounding notes are sorted from the lowest. | voices.stet, chord.stet |
| With Hold off, her own notes are just the tiles under a finger or a key, so lifting them all leaves none. A finger's note follows it, and is silent while it's off the keyboard. No finger's press, slide or release changes another's note. | hands.stet |
| Turning Hold on keeps just what's sounding, including a progression's chord. Turning it off keeps just the tiles that are down. Silence leaves none of her notes sounding. | hands.stet |
| With Hold on, pressing a tile adds it, and pressing a held tile drops it as the finger lifts. It isn't dropped if the finger left it or the chord moved meanwhile, or if the touch is interrupted. | hands.stet |
| Lifting the computer's keys, as Command does, lifts them all, and leaves the mouse, the fingers and a held chord as they were. | hands.stet |
| A ready-made chord has the same shape on every root, and that root is its lowest note in every tuning. It's refused only if part of it would be off the keyboard. | shapes.stet |
| A lone finger that takes hold of a held chord carries it as far as the finger goes. The chord waits if there's no room, or if another finger or a note's key is down. | hands.stet |
| Moving a held chord or a progression keeps any two of its notes, in one chord or in two, the same number of steps apart in every tuning. Every note moves by the same interval, even to twins, or else none moves. | chord.stet, hands.stet, progression.stet, desk.stet |
| An arrow that moves a held chord or a progression changes every pitch by exactly its step, in the tuning that it's given. If there's room without twins, it uses none. If it's stuck, it changes nothing. | hands.stet, desk.stet |
| An arrow is stuck only if the whole shape fits nowhere at the new pitches, so it can stick though each note has a twin. If several sets of twins fit, it takes the one with the fewest sharps or flats in all, and the sharpest in a tie. | twins.stet |
| A progression has 16 chords at most, and none is silent. Keeping, replacing, shifting, removing and clearing do just that, and leave every other chord on its tiles. While it's stopped, each is refused only if it has nothing to act on, or no room. | progression.stet, strip.stet |
| Playing goes through the chords in order from the first, and round again, and changes none of them. Moving it doesn't change which chord is playing, and other edits to the strip, and Undo, are refused until it stops. | desk.stet |
| The text that's saved reads back as the same tiles and pace. A link's three parameters read back as the same tiles, pace and tuning. | progression.stet, link.stet |
| Opening a shared progression, and editing, moving, undoing, pacing or playing it, leaves her own as it was. Back to mine shows hers again. | desk.stet |
| Make it mine replaces hers with the shared one if she has no chords, has the same ones, or has given up the very ones that she has. Otherwise it changes nothing. | desk.stet, progression.stet |
| A phone's keyboard doesn't slide while a finger is on it, whether or not that finger is playing. Otherwise, asked to show a chord, it takes the shortest slide that shows every star, or if none does, puts the chord's left end at the screen's edge. Which slides show a given star is only tested. | pan.stet, hands.stet |

## What is only tested

The proofs don't cover what the views draw, how a click or a key becomes a call, what reaches the
browser's storage, or what the synthesizer does with its voices. They take a finger to be where the
page last reported it, and they count pitch in steps, not in hertz. So every other rule is at most
tested.

- **What she sees is only tested.** That includes the names, the figures, the refusals' words and
  the example above. Colors and steps are read back for every tile in every tuning, and
  test/screen.py compares their pixels. The layout is tried at only a few sizes, and the gaps in a
  chord's line, which are of fixed sizes, with only the fonts of one machine.
- **What she hears is only tested.** That includes which notes each ready-made chord has, and the
  frequency that's asked for, for every tile in every tuning. test/sound.py measures the real
  synthesizer on a few notes and chords, for pitch, strength, unbroken notes, the briefest tap and
  clipping.
- **What a press reaches is only tested.** That covers the mouse, the fingers, six layouts of keys,
  Escape, dead buttons and ending a demonstration. Tests play and loop at random beside a plain
  model of what should be heard.
- **What the arrows are given is only tested.** That means their directions, the tuning, and each
  note once for every chord that has it. So are their notices, and when they're disabled.
- **Scrolling, braking and what slides a phone's keyboard are only tested,** with emulated touch, at
  random and with real flicks in test/coasting.py.
- **The loop's timing, Undo, saving and links are only tested,** with two tabs, with storage that's
  full, damaged or refused, and with 16 chords of all 95 tiles. So is the rule that only a yes to
  Make it mine's question gives up her chords.

## The code

`.ci/run` proves the claims and runs all the tests, which need Chromium and Python 3. The program is
in site/src, where a file's tests and its style sheet are beside it, under the same name.

- **The rules** have no state. They're in `tuning`, `dial`, `tile`, `chord`, `hands`, `twins`,
  `pan`, `stroke`, `progression`, `strip`, `desk`, `link` and their like.
- **The music's state** is in `instrument`, for the keyboard, and in `keeper`, for the progression.
- **The views** start from `app`, and share `button` and `slider`. The computer's keys are in
  `keys`, Make it mine's question is in `question`, and what an arrow says is in `notice`.
- **The sound** goes through the port in `speaker`, which tests can fake, to `synth`.

A finger is recorded in four places, because each answers a different question.

- `Hands.touches` says which tile it's playing. Silence or a new chord forgets it while it's down.
- `Hands.landed` says whether it's on the keyboard, playing or not, so that the tiles don't slide.
- `fingers` tells a button whether it's a spare finger, or one that `coast` says is braking.
- A slider's `Stroke` says whether it's tapping, dragging, scrolling or braking.

The page tests share helpers.tests. The scripts in test/ drive the built page in Chromium, for what
a page test can't do, and share test/support. Some code looks like a copy because it checks the
original, and has to stay apart from it: the spec functions, `steps_by_name`, `twin_by_name`, the
model in instrument.tests, and test/support/notes.py. saved/ records the layout of what's saved, and
proofs/ has the proofs that Stet found.

The page uses Stet's look, icons, data table, dialog, shortcuts, toasts, tooltips and undo. It
leaves these parts, each for a reason.

- The question doesn't use `dialog.confirm`, because a spare finger has to be able to answer it.
- An arrow's notice isn't a toast, since those stack up in one place and each has a ×. Nor is it a
  widgets/floating panel, which keeps beside one element, where this has two rows of arrows to
  avoid.
- The keys that play notes don't go through widgets/shortcuts, which knows nothing of a key being
  let go. Nor does Escape, which a tooltip would take first.
- The ring doesn't use widgets/list_keys, which moves along one axis.
- A phone's keyboard doesn't use extra/zoomable, whose drags and pinches are the gestures that play
  it.
- The strip isn't an extra/sortable, since a press there plays the chord, a resting finger would
  lift it, and it's the chosen chord that she shifts.
