# Reviews

## 2027-01-09, after twins (95e348b)

**No bug was found.** All of this was tried on the built page, in Chromium:

- About 6,700 random presses, drags, arrows, retunings, edits, Undos, loops, links and reloads,
  beside a model that was written afresh. After each one, the strip, the list's notes and figures,
  the lit tiles, the colors and the oscillators' pitches agreed with it. There were 84 moves to twins.
- Four chords and progressions, moved by half steps both ways until they stuck, with 12, 19, 22 and
  31 notes. An arrow key held down, and 16 chords of all 95 tiles.
- 18 odd or broken links, six kinds of damaged save, full storage, two tabs, and Back and Forward.
- Every tile by touch at a phone's size, a spare finger on Keep, Play and Hold, a mouse let go off
  the keyboard, and the beat while the loop is moved and retuned.

Nobody listened to it, and no other browser or real phone was tried.

### For the owner to decide

Each of these could be meant, but could hurt a player. The worst is first.

1. **With 31 notes, ordinary chords still stick in the middle of the keyboard.** This is README.md's
   open question, whose example shows the cost only at the keyboard's end. Keep C4 E4 G4, C4 F4 A4
   and B3 D4 G4, and press 31. The progression goes up two half steps, and the third is refused,
   though the only note that runs out, A♭♭4, has the twin G♯♯4 to go to. It also sticks after two
   going down. Barbershop on C4 goes up three half steps, and down just one. The ticket would carry
   them on, but at the price of their shape in other tunings.
2. **Make it mine replaces her progression at one press, and only that visit's Undo brings it back.**
   Keep Major, open `/?chords=D4-E4&pace=1&notes=19`, press Make it mine and reload. Her own is gone
   for good. Without the reload, Undo brings back her chords but not her pace.
3. **A new pace in another tab takes away Undo.** Keep two chords and press Clear. In a second tab,
   press 1 s. Undo is now disabled in the first, so the cleared chords can't be brought back.
4. **One press of the space bar too many drops a held chord.** Press Major, Tab to "Up a whole step",
   and press the space bar seven times. The sixth reaches the edge, which disables the arrow and takes
   the focus off it. So the seventh turns Hold off, and the chord is gone.
5. **On a phone, a notice's × can take a press that's meant for an arrow.** At 375 by 667, scroll so
   that the held chord's arrows are at the foot of the screen. Take Major up a half step four times,
   and then tap "Up a whole step". That closes the notice about spelling, and the chord stays.
