# Reviews

The owner has decided all twelve of the cases below. README.md gives each as a rule or as a limit.

## 2027-01-09, after twins (95e348b)

**No bug was found.** All of this was tried on the built page, in Chromium:

- About 6,700 random presses, drags, arrows, retunings, edits, Undos, loops, links and reloads,
  beside a model that was written afresh. After each one, the strip, the list's notes and figures,
  the lit tiles, the colors and the oscillators' pitches agreed with it. There were 84 moves to twins.
- Four chords and progressions, moved by half steps both ways until they stuck, with 12, 19, 22 and
  31 notes. An arrow key held down, and 16 chords of all 95 tiles.
- 18 odd or broken links, six kinds of damaged save, full storage, two tabs, and Back and Forward.
- Every tile by touch at a phone's size, a spare finger on Keep, Play and Hold, a mouse let go off
  the keyboard, and the beat while the loop is moved and retuned.

Nobody listened to it, and no other browser or real phone was tried.

### For the owner to decide

Each of these could be meant, but could hurt a player. The worst is first.

1. **With 31 notes, ordinary chords still stick in the middle of the keyboard.** This is README.md's
   open question, whose example shows the cost only at the keyboard's end. Keep C4 E4 G4, C4 F4 A4
   and B3 D4 G4, and press 31. The progression goes up two half steps, and the third is refused,
   though the only note that runs out, A♭♭4, has the twin G♯♯4 to go to. It also sticks after two
   going down. Barbershop on C4 goes up three half steps, and down just one. The ticket would carry
   them on, but at the price of their shape in other tunings.
2. **Make it mine replaces her progression at one press, and only that visit's Undo brings it back.**
   Keep Major, open `/?chords=D4-E4&pace=1&notes=19`, press Make it mine and reload. Her own is gone
   for good. Without the reload, Undo brings back her chords but not her pace.
3. **A new pace in another tab takes away Undo.** Keep two chords and press Clear. In a second tab,
   press 1 s. Undo is now disabled in the first, so the cleared chords can't be brought back.
4. **One press of the space bar too many drops a held chord.** Press Major, Tab to "Up a whole step",
   and press the space bar seven times. The sixth reaches the edge, which disables the arrow and takes
   the focus off it. So the seventh turns Hold off, and the chord is gone.
5. **On a phone, a notice's × can take a press that's meant for an arrow.** At 375 by 667, scroll so
   that the held chord's arrows are at the foot of the screen. Take Major up a half step four times,
   and then tap "Up a whole step". That closes the notice about spelling, and the chord stays.

## 2027-01-09, a second look (6b1383f)

**No bug was found.** This looked where the review above didn't, again at the built page in Chromium:

- All 196 entries of the table, pressed after sorting and checked against figures worked out afresh,
  and each column sorted both ways.
- The synthesizer's output for chords of 3 to 95 notes that are struck all at once, retuned and
  moved fast, in each sound and up to full volume. None clipped, and the highest peak was 0.95.
- Six minutes of looping and playing, with 3,700 notes. Memory leveled off, and no note was left on.
- The loop and a demonstration in a hidden tab, a frozen tab, suspended sound, and a processor six
  times slower. A hidden loop keeps time, unless the browser is muted, when its 1 s becomes 2.
- A pen, two mouse buttons at once, the order of Tab, a key let go after the focus has gone, a spare
  finger on the tuning and panning sliders, and turning a phone with a note down.
- High contrast, large type, and a phone 320 pixels wide.

Still nobody has listened to it, and no other browser or real phone was tried.

### For the owner to decide

These are besides the five above, and the worst is first.

6. **On a phone, "One shape, any key" doesn't show its shape.** At 360, 390 or 430 pixels wide, open
   the page and press it. While it says "On F♯ it has the same shape", F♯3 is off the left of the
   screen, and just two stars of the three are in sight. So it is with G♭3 in the last scene. The
   arrows lose a chord too: after Major and six of "Down a whole step", none of it is in sight.
7. **One Undo too many loses a chord for good.** Keep Major, Minor and Seventh, press Clear, and
   double-click Undo. The first click brings back all three, and the second takes the Seventh away.
   That's saved at once, and there's no Redo.
8. **Back to mine throws away her work on a shared progression, without asking.** Open
   `/?chords=D4-E4&pace=1&notes=19`, keep Major and Minor, and press Back to mine, which is next to
   Make it mine. Her two chords are gone, and Undo is disabled. The page does say "It isn’t saved".
9. **On a phone, a swipe to scroll can retune or mute it.** At 390 by 844, swipe straight up from the
   middle of the chart of fifths. The page scrolls, but the tuning also goes from 12 to 38, and a
   demonstration ends. A swipe from the left end of Volume sets that to 0.
10. **Four of a sounding star's eight tips belong to its neighbors.** It's drawn larger, but its
    target doesn't grow. With Hold on, press C4, and then press just inside the tip that points at
    D4. That adds D4, and doesn't drop C4.
11. **With keys alone, Keep loses the focus after each chord.** With Hold off, hold W, put the focus
    on Keep, press Enter and let go of W. That disables Keep, so E and Enter then keep nothing. It's
    like case 4.
12. **With 32, 37 or 42 notes, the wheel's E♭ and C♭ are half hidden** under F♭ and B♭.
