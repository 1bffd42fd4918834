# Nineteen Notes and More

A keyboard of star tiles on which every chord keeps its shape, whether the octave has 12 notes, 19,
31 or as many as 72. The page makes its own sound. It's written in Stet, whose pages are
experimental, and it has been tried only in Chromium.

    stet run --watch    # serves it at http://127.0.0.1:8080
    stet release        # writes the site to site/dist

## Playing it

- **Press the stars** with a mouse, several fingers or the computer's keys, where W is middle C. A
  whole step up is the next star to the right, and a half step up is the one below.
- **Hold a chord** with Hold or the space bar, or pick a ready-made one. Drag it, or use the arrows,
  to move it. Escape silences it.
- **Change the number of notes** while it sounds, with the buttons, the slider, or `[` and `]`.
- **A star's color is its step,** and the fuller the star, the purer its interval from the lowest
  note. The wheel shows names meeting and parting, and the list has the figures.
- The buttons at the top play short demonstrations, and the table compares all the tunings.

## Its rules

These are proved, for every number of notes from 5 to 72 and every tile:

| Rule | Where, in site/src |
|-|-|
| Moving a held chord, by arrow or by drag, keeps every pair of its notes the same number of steps apart, in every tuning. An arrow moves every note by the same interval, unless one would leave the keyboard, and then none moves. | chord.stet, hands.stet |
| Two tiles are given the same colors if they're the same step within the octave, and otherwise have no color in common. | glazes.stet |
| Each tuning's fifth is the nearest that it has to 3:2. This is proved in whole numbers, with no rounding. | tuning.stet |
| A tuning is refused exactly when that fifth isn't strictly between 4/7 and 3/5 of the octave. In the others, whole steps, half steps and sharps all raise the pitch, and an octave is an octave. | tuning.stet, tile.stet |

These are only tested:

- That the page draws those colors and steps, and that clicks, fingers and keys reach the right tile.
- That a dragged chord follows the pointer, and stays put while two fingers are down.
- Which reason a refusal gives, and that the tuning then stays as it was.
- Names, frequencies, distances from pure, the wheel, the table and the captions' figures.
- That the colors differ enough to notice. With 31 or more on show, some are still close, so each
  tile has its step written on it too.
- That no note is left sounding after an interrupted gesture.

The tests check the frequencies that a fake speaker is given, and only that the real one doesn't
panic. Its output was measured once by hand, with Chromium's analyser. Nobody has listened to it.

## Choices that the brief left open

- Middle C is 261.63 Hz in every tuning, and the other notes move around it.
- A tuning scrambles the layout if its half steps or its sharps vanish or run backward. So 7 and 10
  are refused, as well as 13 and 16.
- The tiles have 35 names, from F♭♭ to B♯♯. They can't reach every step of a finer tuning, or of one
  such as 24 whose fifths come full circle early. Those can be played, and the page says how many
  steps are reached.
- Purity goes by an interval's size and not its name. It's measured against the nearest ratio whose
  odd factors are 9 at most, or 16:15 or 15:8, with octaves left out.
- Two names for one pitch sound as one voice, so that they can't cancel each other.
- Nothing is saved between visits.

## The code

In site/src, the rules are in files with no state: tuning, interval, tile, chord, hands, glazes,
purity and their like. instrument.stet has the state, synth.stet has the sound, and each view has a
style sheet beside it. `.ci/run` proves the claims and runs the tests.

It uses Stet's look, icons, data table, shortcuts, toasts and tooltips. The keys that play notes don't
go through widgets/shortcuts, which knows nothing of a key being let go. On a phone the keyboard pans
by a slider and not by extra/zoomable, whose drags and pinches are the gestures that play it.
