import ./helpers { chord_of, named, spelled }

const thumb = Finger.pointer(1)
const index_finger = Finger.pointer(2)

fn hands_holding(text: Str) -> Hands {
  var hands = Hands()
  hands.hold(chord_of(text))
  hands
}

fn notes_of(hands: Hands) -> Text { spelled(hands.sounding()) }

test "a tile sounds until the last finger leaves it" {
  var hands = Hands()
  hands.press(thumb, named("C4"))
  hands.press(index_finger, named("C4"))
  hands.release(thumb)
  expect notes_of(hands) == "C4"
  hands.slide(index_finger, named("D4"))
  expect notes_of(hands) == "D4"
  hands.release(index_finger)
  expect notes_of(hands) == ""
}

test "Hold catches the notes that are down, and drops only those that aren't" {
  var hands = Hands()
  hands.press(thumb, named("C4"))
  hands.set_holding(true)
  hands.release(thumb)
  hands.press(index_finger, named("E4"))
  expect notes_of(hands) == "C4 E4"
  hands.set_holding(false)
  expect notes_of(hands) == "E4"
}

test "a tap lets go of a held tile, but an interrupted one doesn't" {
  var hands = hands_holding("C4 E4")
  hands.press(thumb, named("E4"))
  hands.cancel(thumb)
  expect notes_of(hands) == "C4 E4"
  hands.press(thumb, named("E4"))
  hands.release(thumb)
  expect notes_of(hands) == "C4"
}

test "a dragged chord waits at the edge, and then catches up with the finger" {
  var hands = hands_holding("C4 E4 G4")
  hands.press(thumb, named("C4"))
  hands.slide(thumb, named("D4"))
  hands.slide(thumb, named("E5"))
  expect notes_of(hands) == "D4 F♯4 A4"
  hands.slide(thumb, named("C4"))
  hands.release(thumb)
  expect notes_of(hands) == "C4 E4 G4"
}

test "neither two fingers nor one that has just added a note can drag the chord" {
  var hands = hands_holding("C4 E4")
  hands.press(thumb, named("G4"))
  hands.slide(thumb, named("A4"))
  hands.press(index_finger, named("C4"))
  hands.slide(index_finger, named("D4"))
  expect notes_of(hands) == "C4 E4 G4"
}

test "a grip takes no note out of a chord that has moved under it" {
  var hands = hands_holding("C4 D4")
  hands.press(thumb, named("D4"))
  expect hands.move(Interval { wholes: 1 })
  hands.release(thumb)
  expect notes_of(hands) == "D4 E4"
}

type Few = Int where 0 <= it <= 3
type Step = press(Few, Few) | slide(Few, Few) | release(Few) | cancel(Few) | pedal(Bool) | move

test "whatever several fingers do, lifting them and the pedal leaves no note stuck" (
  steps: List<Step>,
) {
  var hands = Hands()
  for step in steps {
    match step {
      :press(id, spot) => hands.press(:pointer(id), tile.all[40 + spot])
      :slide(id, spot) => hands.slide(:pointer(id), tile.all[40 + spot])
      :release(id) => hands.release(:pointer(id))
      :cancel(id) => hands.cancel(:pointer(id))
      :pedal(is_down) => hands.set_holding(is_down)
      :move => _ = hands.move(Interval { wholes: 1 })
    }
  }

  hands.set_holding(false)
  for id in 0..=3 { hands.release(:pointer(id)) }
  expect notes_of(hands) == ""
}
