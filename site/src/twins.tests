import ./helpers { chord_of, spelled, steps_by_name }
import ./moves { Move }

fn after(text: Str, move: Move, notes: tuning.Notes = 12) -> Text? {
  chord = chord_of(text)
  by = try route(chord.tiles, move.by, Tuning(notes))
  spelled(chord.moved(by) else panic("a route has room"))
}

test "a move that has room uses no twin, even if one has a simpler name" {
  expect after("D♭4", :half_up) == "E♭♭4"
  expect after("A♯3", :half_down) == "G♯♯3"
  expect after("", :half_up) == ""
}

test "each of the four ways carries on to the twin with the fewest sharps or flats" {
  expect after("F♭♭4", :half_up) == "E4"
  expect after("B♯♯3", :half_down) == "C4"
  expect after("B♯♯3", :whole_up) == "D♯4"
  expect after("F♭♭4", :whole_down) == "C♯4"
}

test "a tie goes to sharps, but a chord's sharps and flats are counted together" {
  expect after("G♯♯3", :half_down) == "G♯3"
  expect after("G♯♯3 D♯♯4", :half_down) == "G♯3 D♯4"
  expect after("G♯♯3 B♯♯3 D♯♯4", :half_down) == "A♭3 C4 E♭4"
}

test "neither a near miss nor another octave is a twin" {
  expect after("F♭♭4", :half_up, notes: 53) is none
  expect after("G5", :whole_up) is none
  expect after("C3", :whole_down) is none
}

test "a twin can reach a pitch whose usual name is just past the keyboard's end" {
  expect after("C3", :half_down) == "A♯♯2"
}

test "when one note runs out of names, the others go to twins with it" {
  expect after("A♭♭3 C♭4 E♭♭4", :half_up) == "A♭3 C4 E♭4"
  expect after("F♭♭4 F4", :half_up) == "E4 E♯♯4"
}

test "two names for one pitch are still two after a move to twins" {
  expect after("F♭♭4 E♭4", :half_up) == "F♭4 E4"
}

test "notes whose twins would bend their shape are stuck" {
  expect after("F♭♭4 B♯♯4", each(Move.all)) is none
}

// A twin has the pitch that the note was going to, and the fewest signs, with sharps before flats.
// This finds it by the notes' names alone, so that it shares no intervals with `route`.
fn twin_by_name(name: Str, move: Move, notes: Int) -> Text? {
  step = match move {
    :whole_down => "B♭3"
    :half_down => "B3"
    :half_up => "D♭4"
    :whole_up => "D4"
  }

  pitch = steps_by_name(name, notes) + steps_by_name(step, notes)
  found = tile.all.map(names.of_tile).filter(other => steps_by_name(other, notes) == pitch)
  for signs in ["", "♯", "♭", "♯♯", "♭♭"] {
    if found.first_where(other => other[1..other.size - 1] == signs) is some(twin) { return twin }
  }

  none
}

test "every tile goes the right way in every tuning" {
  move = each(Move.all)
  for it in tuning.playable {
    for note in tile.all {
      expected = note.moved(move.by).map(names.of_tile)
        else twin_by_name(names.of_tile(note), move, it.notes)
      landed = if route([note], move.by, it) is some(by) { note.moved(by) } else { none }
      expect landed.map(names.of_tile) == expected
    }
  }
}
