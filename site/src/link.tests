import ./helpers { chord_of }

fn shared(chords: List<Chord>, pace: Pace, within: Tuning) -> Shared {
  progression = Progression.of(chords) else panic("the chords fit")
  Shared { piece: Piece { progression, pace }, tuning: within }
}

fn with_chords(chords: Str) -> Query { Query { chords, pace: "2", notes: "12" } }

fn with_notes(notes: Str) -> Query { Query { chords: "C4", pace: "2", notes } }

test "a link spells its notes, and then has the pace and the tuning" {
  link = shared([chord_of("C4 E♭4 F♯♯4"), chord_of("B♭♭3")], :fast, Tuning(31))
  expect query_for(link).address() == "/?chords=C4.Eb4.Fss4-Bbb3&pace=1&notes=31"
}

test "every tile, pace and tuning comes back from a link, even 16 chords of every tile" {
  whole_keyboard = List.filled(16, Chord.of(tile.all))
  link = shared(whole_keyboard, each(Pace.all), each(tuning.playable))
  expect query_for(link).read() == link

  // Many servers take no more than this.
  expect query_for(link).address().size < 8000
}

test "any progression comes back from its link" (first: u8, places: List<List<u8>>) {
  var chords = (places + [[]]).map(it => Chord.of((it + [first]).map(n => tile.all[n % 95])))
  chords.truncate(16)
  link = shared(chords, :medium, tuning.twelve)
  expect query_for(link).read() == link
}

test "a link is refused whole, for whatever is wrong with it" {
  for chords in ["", "C4-", "C4..E4", "C4.H4", "c4", "C", "Csb4", "C4 ", "C♯4", "♯", "C4-E4.x"] {
    expect with_chords(chords).read() fails Refusal.unreadable
  }

  for chords in ["C4.A5", "C4-B2", "Csss4", "Fbbb4", "C10"] {
    expect with_chords(chords).read() fails Refusal.off_the_keyboard
  }

  expect with_chords(List.filled(17, "C4").join("-")).read() fails Refusal.too_many_chords
  for pace in ["", "0", "3", "2.0", "-1"] {
    expect Query { ..with_chords("C4"), pace }.read() fails Refusal.unreadable
  }

  for notes in ["", "x", "12.5"] { expect with_notes(notes).read() fails Refusal.unreadable }
  for notes in ["4", "73", "-12"] {
    expect with_notes(notes).read() fails Refusal.notes_out_of_range
  }

  expect with_notes("13").read() fails Refusal.scrambled(13, :half_step_falls)
}

test "a link that has lost its last digit is refused" {
  expect with_notes("{each(tuning.playable).notes / 10}").read() fails _
}

test "no text makes the reader panic" (chords: Text, pace: Text, notes: Text) {
  _ = with_chords(chords).read() catch _ {}
  _ = Query { chords, pace, notes }.read() catch _ {}
}
