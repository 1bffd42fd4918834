# Nineteen Notes and More

A keyboard of star tiles on which every chord keeps its shape, whether the octave has 12 notes, 19,
31 or as many as 72. The page makes its own sound. It's written in Stet, whose pages are
experimental, and it has been tried only in Chromium.

    stet run --watch    # serves it at http://127.0.0.1:8080
    stet release        # writes the site to site/dist

## The owner's decisions

- **Pressing a star, a chord or a tuning ends a demonstration,** even if that's what it was playing.
  The press has its usual effect, and then the chord and the tuning stay until she changes them or
  starts another. Label, Sound and Volume leave it running.
- **A tuning is offered even if the tiles can't reach all of its steps,** and its remark says how
  many they do. So 24 sounds just like 12, with no quarter tones, and 53 has 35 of its steps.
- **A chord may be replaced or forgotten.** A demonstration, a ready-made chord or an entry of the
  table replaces it, and a reload forgets it, unless she has kept it in the progression.
- **The colors and the labels stand.** Some colors are close, and more so for a color-blind player.
  Each tile has its step written on it, unless she picks another label.
- **The choices that were made for progressions stand,** and so does the layout for a phone on its
  side, which is a tablet's.
- **Low–High does nothing while a finger is on the tiles.** The other two sliders work meanwhile.

The owner also accepts these limits:

- A whole chord or progression goes to twins together, and one that can't fit whole stays put, even in
  the middle of the keyboard. With 31 notes, Barbershop on C4 goes up three half steps, and down just
  one.
- There's no Redo, and any change in another tab ends Undo.
- Back to mine drops edits to a shared progression.
- A sounding star is drawn larger than its target.
- In some tunings, names overlap on the wheel.
- The table's sort headings need a lone finger.
- A touch on a narrow slider may land one dot off.

## Playing it

- **Press the stars** with a mouse, several fingers or the computer's keys, where W is middle C. A
  whole step up is the next star to the right, and a half step up is the one below. For a star
  that has no key, Tab to the keyboard, move the ring with the arrows, and press Enter.
- **Hold a chord** with Hold or the space bar, or pick a ready-made one. Drag it, or use the arrows,
  to move it. The first Escape always silences it.
- **Change the number of notes** while it sounds, with the buttons, the slider, or `[` and `]`.
- **A star's color is its step,** and the fuller the star, the purer its interval from the lowest
  note. The wheel shows names meeting and parting, and the list has the figures.
- **The list names an interval by all the letters that it spans,** and its ratio has its octaves. So
  C4 to D5 is a major ninth, near 9:4.
- **The three natural Cs read C3, C4 and C5,** under any label, and C4 is middle C.
- **A line joins a chord's stars,** and leaves each name that it crosses, and its label, clear.
- **A button that goes dead keeps her place** if she's working it by keys. Space and Enter then do
  nothing until it's live again, and Tab goes on from there. So it is when Make it mine or Back to
  mine goes away. After a click, the space bar is Hold.
- The buttons at the top play short demonstrations, and the table compares all the tunings.

## On a phone

- **Half of the keyboard shows,** and the Low–High slider chooses which part.
- **The keyboard slides to show a chord** if a demonstration, a held chord's arrow or arrow key, a
  ready-made chord, a kept chord or an entry of the table leaves one of its stars out of sight. It
  goes just far enough, and shows the left end of a chord that's too wide. The slider follows.
- **It doesn't slide** for her own notes, a drag, retuning, Keep or a progression that's playing.
- **Nothing slides it while a finger is on it,** even Low–High, and it doesn't catch up afterward.
- **A swipe up or down from a slider only scrolls,** and leaves a demonstration running. A tap chooses
  as the finger lifts, and a sideways drag as it goes.
- **A finger that lands while the page is coasting only stops it.** Until it lifts it plays no star,
  moves no slider, presses no button and leaves a demonstration running. It can still scroll, except
  from the tiles, and it counts as a finger on them. The mouse and the keys always work.
- **The page counts as coasting for 0.15 seconds after it last moved,** whatever moved it, and even if
  it's zoomed in. So a finger or a pen that lands that soon after a coast's end is ignored too. A phone
  that's busy just then hears of the last move late, and the time runs from there. The strip, the
  list, the table and the sliding keyboard don't count. A lone tap on a button is the browser's to judge.

These must always hold:

- The tiles never slide under a finger that's on them.
- Scrolling the page, or stopping it, never changes what she hears.
- Once the page has been still for a moment, no touch on a star is lost.

## Progressions

- **Keep** adds whatever is sounding to the end of the strip, as it's spelled, and changes nothing
  that's heard. The strip has room for 16 chords.
- **Pressing a kept chord** holds it and chooses it. The chosen one can be replaced with what's
  sounding, shifted earlier or later, or removed. Clear empties the strip.
- **The strip's own arrows** move every chord, or none if there's no room, even on twins. Undo takes
  back this visit's edits and moves, one at a time.
- **Play** ends a demonstration, turns Hold off, and loops the chords from the first, for 1, 2 or 4
  seconds each. A new pace begins with the next chord, and a note that two chords share is unbroken.
- **While it plays** she can retune it, move it and play over it, but not otherwise edit it. Stop
  leaves her own notes, Silence and Escape leave nothing, and Hold holds all that was sounding. A
  ready-made chord, a kept chord, an entry of the table or a demonstration stops it too.
- **The progression and its pace are saved** in the browser, and nothing else is. A reload is silent.
  If saving fails, the page says so and still plays.
- **Copy link** gives an address for the progression, its pace and the tuning, which opens in silence
  and is marked as shared. Her own is untouched until she presses Make it mine, and Back to mine
  returns to it. A bad link is refused whole, with a reason.
- **Make it mine asks first** if she has chords of her own that differ from those on show, and says
  how many would be replaced. A double click isn't a yes. Cancel changes nothing, and Escape declines
  and silences.
- **At 1366 by 768** the tuning buttons, the tiles, the strip, Keep and Play are in view together. On
  a phone, the tiles and the list of sounding notes are. Keeping and playing never shift the tiles.

These must always hold:

- A kept chord comes back on exactly the tiles that she left it on, after any retuning, playing,
  reload or link.
- Moving a progression keeps every interval, within its chords and between them, in exact steps in
  every tuning.
- Opening a link never costs her her own progression.
- A shared progression never replaces different chords of her own unless she has been asked, and has
  agreed.

## Twins

A twin is a star with the very pitch that a note was going to, in the tuning that's in use. A near
miss isn't one, and nor is the same step in another octave.

- **When an arrow would take a note off the keyboard, the notes go to twins.** That's so of the held
  chord's arrows, the arrow keys and the strip's arrows, whether or not the progression is playing.
  Dragging, ready-made chords, links and the ring use no twins.
- **The whole chord, or the whole progression, changes its spelling together,** and keeps its shape.
- **Where there's a choice,** it's the spelling with the fewest sharps or flats, counted over every
  note of every chord that moves. In a tie it's the sharper one.
- **If no twins will do, nothing moves.** The held chord's arrow is disabled, and an arrow key or one
  of the strip's arrows says why.
- **After a move to twins,** the page says briefly that it has changed the spelling. For the
  progression it's one move, which is saved and undone like any other.
- **An arrow's notice** is in sight, and doesn't hide the arrows, take a press or shift the tiles.

These must always hold:

- A press that moves anything raises or lowers every pitch by exactly that arrow's step.
- A move that has room without twins uses none, and lands on the next stars that way.

## Its rules

These are proved, for every number of notes from 5 to 72 and every tile:

| Rule | Where, in site/src |
|-|-|
| Moving a held chord, by arrow or by drag, keeps every pair of its notes the same number of steps apart, in every tuning. An arrow moves every note by the same interval, even to twins, or else none moves. | chord.stet, hands.stet |
| A lone finger that takes hold of a held chord carries it as far as the finger goes. The chord waits if there's no room, or if another finger or a note's key is down. | hands.stet |
| A ready-made chord has the same shape on every root, and that root is its lowest note in every tuning. It's refused only if part of it would be off the keyboard. | shapes.stet |
| With Hold off, her own notes are just the tiles under a finger or a key, so lifting them all leaves none. A finger's note follows it, stopping while it's off the keyboard, and no finger's press, slide or release changes another's note. | hands.stet |
| Turning Hold on keeps just what's sounding, including a progression's chord. Turning it off keeps just the tiles that are down. Silence leaves none of her notes sounding. | hands.stet |
| With Hold on, pressing a tile adds it, and pressing a held tile drops it as the finger lifts. It isn't dropped if the finger left it or the chord moved meanwhile, or if the touch is interrupted. | hands.stet |
| Lifting the computer's keys, as Command does, lifts them all, and leaves the mouse, the fingers and a held chord as they were. | hands.stet |
| Each pitch in a chord is given just one voice that isn't silent, however many names it has, and those voices all have the same level. The sounding notes are sorted from the lowest. | voices.stet, chord.stet |
| Two tiles are given the same colors if they're the same step within the octave, and otherwise have no color in common. | glazes.stet |
| Each tuning's fifth is the nearest that it has to 3:2, and every tile's step follows from that fifth and the octave. This is proved in whole numbers, with no rounding. | tuning.stet, tile.stet |
| A tuning is refused exactly when that fifth isn't strictly between 4/7 and 3/5 of the octave. In the others, whole steps, half steps and sharps all raise the pitch, and an octave is an octave. | tuning.stet, tile.stet |
| A refused tuning leaves the tuning as it was, and any other is taken up. Each refusal has a reason, and its last words, such as "F would be lower than E", are true. | dial.stet, tuning.stet |
| A progression has 16 chords at most, and none is silent. Keeping, replacing, shifting, removing and clearing do just that, and leave every other chord on its tiles. While it's stopped, each is refused only if it has nothing to act on, or no room. | progression.stet, strip.stet |
| Moving a progression keeps any two of its notes, in one chord or in two, the same number of steps apart in every tuning. Every note moves by the same interval, even to twins, or else none moves. | progression.stet, desk.stet |
| An arrow that moves a held chord or a progression changes every pitch by exactly its step, in the tuning that it's given. If there's room without twins, it uses none. If it's stuck, it changes nothing. | hands.stet, desk.stet |
| An arrow is stuck only if the whole shape fits nowhere at the new pitches, so it can stick though each note has a twin. If several sets of twins fit, it takes the one with the fewest sharps or flats in all, and the sharpest in a tie. | twins.stet |
| Playing goes through the chords in order from the first, and round again, and changes none of them. Moving it doesn't change which chord is playing, and other edits to the strip, and Undo, are refused until it stops. | desk.stet |
| The text that's saved reads back as the same tiles and pace. A link's three parameters read back as the same tiles, pace and tuning. | progression.stet, link.stet |
| Opening a shared progression, and editing, moving, undoing, pacing or playing it, leaves her own as it was. Back to mine shows hers again. | desk.stet |
| Make it mine replaces hers with the shared one if she has no chords, has the same ones, or has given up the very ones that she has. Otherwise it changes nothing. | desk.stet, progression.stet |
| A phone's keyboard doesn't slide while a finger is on it. Otherwise, asked to show a chord, it takes the shortest slide that shows every star, or if none does, puts the chord's left end at the screen's edge. Which slides show a given star is only tested. | pan.stet |

The proofs stop at those files. They don't cover what the views draw, how a click or a key becomes a
call, what reaches the browser's storage, or what the synthesizer does with its voices. They take a
finger to be where the page last reported it, and they count pitch in steps, not in hertz. So these
are only tested:

- That the page draws those colors and steps on the tiles, the wheel and the list, and asks for the
  right frequencies. That's tried for every tile in every tuning.
- That tiles match on the screen just when their steps do. test/screen.py compares the pixels of
  every tile in every tuning in silence. In a few tunings it does so under chords of up to 95 notes,
  under the pointer, with each label and on a phone.
- That a chord's line shows, and touches no name or label (test/line.py). The gaps in it are of fixed
  sizes, and have been tried with only the fonts of one machine.
- That any choice of a star, a chord or a tuning ends a demonstration at once, and for good. Each
  kind of choice is tried in every scene.
- That the first Escape silences, wherever the pointer or the focus is.
- That clicks, fingers, keys and buttons reach the right tile and the right rule, and that an
  interrupted gesture or leaving the tab lifts the fingers. One test plays at random beside a plain
  model of what should be heard, and another drags a chord on and off the keyboard's edge.
- That the arrows are given the tuning that's in use, that the held chord's are disabled when it's
  stuck, and that only a move to twins brings the word about spelling. test/twins.py moves 16 huge
  chords to twins.
- That an arrow's notice keeps clear. test/notices.py scrolls the arrows past each one on five screens.
- That in choosing a progression's twins, a note counts once for each chord that has it.
- That the strip's buttons reach the right edit, and that Undo takes back one at a time. That
  includes bringing back her own chords after Make it mine.
- That only a yes to Make it mine's question gives up her chords, and that it counts them rightly.
  test/asking.py double-clicks and double-taps just where the yes appears.
- That a progression keeps time, sounds along with her notes, and is stopped by just what should stop
  it. A test keeps, loops and plays over it at random, beside the same plain model.
- That only her own progression is saved, and at once: with two tabs, with storage that's full,
  damaged or refused, and after each kind of edit to a shared one.
- That a link's address carries its parameters, and that a bad one is refused whole with the right
  reason. test/keeping.py sends 16 chords of all 95 tiles through a link and through storage.
- That just the right things slide a phone's keyboard, and that the stars are then on the screen. A
  test does them at random, with and without a finger on the tiles, and measures what's drawn.
- That scrolling changes nothing that's heard. A test swipes at random from the sliders and buttons,
  and test/scrolling.py turns the wheel while the mouse holds a star.
- That stopping the page changes nothing that's heard, and that a touch a quarter of a second later
  works. A test lands fingers at random just as the page moves. test/coasting.py flicks it in Chromium
  with emulated touch, and stops it on stars and sliders. No real phone or pen has been tried.
- What's in view at 1366 by 768 and at 390 by 844, and that the strip follows the current chord.
- That every tile can be played with keys alone, that a spare finger can press each button, and that
  the keys work on six kinds of keyboard (test/layouts.py).
- That she keeps her place on a dead button. A test goes by Tab through those above the settings.
- That playing never shifts the tiles or the table, and that a click on the slider chooses its dot.
  These are tried at a few widths.
- The rest of a refusal's words, and that the page shows them. All 19 refusals are read back.
- Which notes each ready-made chord has, which way each arrow goes, and which tuning is next.
- That a chord's one level is loud enough, for chords of every size in every tuning.
- Names, the list's ratios, the tiles' positions, distances from pure, the stars' fullness, the
  wheel, the table and the captions' figures.
- That the colors differ enough to notice. With 31 or more on show, some are still close, so each
  tile has its step written on it too.
- What the real synthesizer puts out. test/sound.py plays the built page in Chromium and measures a
  few notes and chords: their pitches, that those are equally strong, retuning while they sound, the
  fade to silence, the three sounds and the volume. It also checks that the briefest tap is heard,
  that all 95 tiles at once don't clip, that a first touch turns the sound on, and that a pitch is
  unbroken from one chord to the next, even under another name. Nobody has listened to it.

## Choices that the brief left open

- Middle C is 261.63 Hz in every tuning, and the other notes move around it.
- A tuning scrambles the layout if its half steps or its sharps vanish or run backward. So 7 and 10
  are refused, as well as 13 and 16.
- The tiles have 35 names, from F♭♭ to B♯♯. They can't reach every step of a finer tuning, or of one
  such as 24 whose fifths come full circle early. Those can be played, and the page says how many
  steps are reached.
- Purity goes by an interval's size and not its name. It's measured against the nearest ratio whose
  odd factors are 9 at most, or 16:15 or 15:8, with octaves left out. The list then doubles that
  ratio for each whole octave in the interval's steps, and gives it in lowest terms.
- Two names for one pitch sound as one voice, so that they can't cancel each other.
- Equal strength is of each note as it's played. As on an organ, a low note's harmonic can still add
  to a higher note that it falls on, or take from it.
- Whatever else acts on the chord ends a demonstration too: Hold, Silence, an arrow or an entry of
  the table. So does a press on the slider. `[` at 12 notes chooses nothing, and leaves it running.
- The computer's keys go by their places on a US keyboard, whatever is printed on them.
- After Silence or a ready-made chord, a finger or a key that's still down is ignored until it's
  pressed again. So is a finger that comes down beside the keyboard and slides onto it.
- Editing the strip changes nothing that's heard, and leaves a demonstration running. Keep and Undo
  are edits, so they're disabled while it plays. Undo never changes the pace.
- An arrow's notice is at the foot of the screen, or just above any arrows that are there. It has no
  ×, a press goes through it, and a new one replaces it.
- A finger on a slider is a tap until it has gone 16 pixels, and then a drag if that was more across
  than up or down. A mouse that's pressed on the keyboard counts as a finger on it.
- The arrow keys still move only a held chord, and not the progression.
- An entry of the table that's pressed while the progression plays is always held, even if those two
  notes were just what was sounding.
- Edits to a shared progression aren't saved, so a reload opens the link as it was. Make it mine is
  one edit of her own progression, so Undo brings back the chords that she had. Back to mine stops
  the playing, and leaves the tuning.
- Make it mine doesn't ask about a pace alone, or the order of a chord's notes, but another spelling is
  another chord. If another tab changes her chords while it's asking, a yes brings a new question.
- Her tabs have one progression. When one changes it, the others show that, stop playing and forget
  what they could undo. A tab that's showing a shared one carries on.
- A link reads like `/?chords=C4.E4.G4-Cs4.Eb4&pace=2&notes=31`. If the browser won't copy it, the
  page shows it.
- A saved progression that can't be read shows as empty, and the page says so. A copy of its text is
  kept in the browser.
- In a wide, short window the tiles are smaller, to leave room for the strip. On a phone, the list
  shows four notes at a time, and the wheel is below the settings.

## The code

In site/src, the rules are in files with no state: tuning, dial, interval, tile, chord, hands, glazes,
progression, strip, desk, twins, link, pan and their like. instrument.stet has the keyboard's state,
keeper.stet has the progression's, synth.stet has the sound, coast.stet knows when the page last
moved, and each view has a style sheet beside it. saved/ records the layout of what's saved. `.ci/run`
proves the claims and runs the tests, which need Chromium, and Python 3 for those in test/.

It uses Stet's look, icons, data table, dialog, shortcuts, toasts, tooltips and undo. The question has
buttons of its own, and not those of `dialog.confirm`, so that a spare finger can press them. An
arrow's notice isn't a toast, since those stack up in one place and each has a ×. Nor is it a
widgets/floating panel, which keeps beside one element, where this has two rows of arrows to avoid.
The keys that play notes don't go through widgets/shortcuts, which knows nothing of a key being let
go. Nor does Escape, which a tooltip would take first. The ring doesn't use widgets/list_keys, which
moves along one axis. On a phone the keyboard pans by a slider and not by extra/zoomable, whose drags
and pinches are the gestures that play it. The strip isn't an extra/sortable, since a press there
plays the chord, a resting finger would lift it, and it's the chosen chord that she shifts.
