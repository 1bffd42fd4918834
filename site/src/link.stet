// A progression, its pace and a tuning, as the query of an address such as
// /?chords=C4.E4.G4-Cs4.Eb4&pace=2&notes=31. The number of notes comes last, so that a link that
// has been cut short is refused.
import ./chord { Chord }
import ./names
import ./progression { Pace, Piece, Progression, most_chords }
import ./tile { Tile }
import ./tuning { Flaw, Notes, Tuning, fewest_notes, most_notes }

pub data Shared { piece: Piece, tuning: Tuning }

// A parameter that's missing is empty.
pub data Query { chords: Text, pace: Text, notes: Text }

pub type Refusal =
  | unreadable
  | notes_out_of_range
  | scrambled(Notes, Flaw)
  | off_the_keyboard
  | too_many_chords

// Such as "Fs4" or "Bbb3", which no address has to escape.
const codes: List<Text> = tile.all.map(it => names.of_tile(it).replace("♯", "s").replace("♭", "b"))

fn code_of(note: Tile) -> Text {
  claim never panics
  claim not result.has('.') and not result.has('-')

  proof tile.is_listed(note)
  codes[tile.all.find(note) else panic("every tile is listed")]
}

// A chord's text is its notes' codes with dots between, and dashes go between the chords.
spec fn spells(text: [u8], chord: Chord) -> Bool {
  text.parts('.') == chord.tiles.map(note => code_of(note).bytes)
}

spec fn spells_all(text: [u8], chords: [Chord]) -> Bool {
  parts = text.parts('-')
  parts.size == chords.size and every i in 0..parts.size { spells(parts[i], chords[i]) }
}

fn text_of(chord: Chord) -> Text {
  claim chord.tiles.is_empty() or spells(result, chord)
  claim not result.has('-')

  words = chord.tiles.map(code_of)
  words.join(".")
}

pub fn query_for(shared: Shared) -> Query {
  spec chords = shared.piece.progression.chords
  claim chords.is_empty() or spells_all(result.chords, chords)

  words = shared.piece.progression.chords.map(text_of)
  Query {
    chords: words.join("-"),
    pace: "{shared.piece.pace.seconds}",
    notes: "{shared.tuning.notes}",
  }
}

pub fn Query.address(self) -> Text { "/?chords={@chords}&pace={@pace}&notes={@notes}" }

pub fn Query.read(self) -> Shared {
  count = @notes.to_int() else fail Refusal.unreadable
  notes = Notes.of(count) else fail Refusal.notes_out_of_range
  within = Tuning(notes) catch flaw { fail Refusal.scrambled(notes, flaw) }
  pace = Pace.all.first_where(it => @pace.to_int() == it.seconds) else fail Refusal.unreadable
  Shared { piece: Piece { progression: read_progression(@chords), pace }, tuning: within }
}

fn read_progression(text: Str) -> Progression {
  claim every written: Progression {
    if spells_all(text, written.chords) { succeeds and result == written }
  }

  var chords = List<Chord>()
  for at, part in text.split('-').list() {
    invariant every written: Progression {
      if spells_all(text, written.chords) { chords == written.chords[..at] }
    }

    chords.push(read_chord(part))
  }

  Progression.of(chords) else fail Refusal.too_many_chords
}

fn read_chord(text: Str) -> Chord {
  claim every written: Chord {
    if spells(text, written) { succeeds and result == written }
  }

  var chord = Chord()
  for at, code in text.split('.').list() {
    invariant every written: Chord {
      if spells(text, written) { chord.tiles == written.tiles[..at] }
    }

    chord.add(read_tile(code))
  }

  chord
}

fn read_tile(code: Str) -> Tile {
  claim every note: Tile {
    if code == code_of(note) { succeeds and result == note }
  }

  prove every i in 0..codes.size {
    every j in 0..i { codes[i] != codes[j] }
  }

  if codes.find_where(it => it == code) is some(index) { return tile.all[index] }
  fail if is_a_note(code) { Refusal.off_the_keyboard } else { Refusal.unreadable }
}

// Whether it's a letter, then sharps or flats, and then an octave's number.
fn is_a_note(code: Str) -> Bool {
  if code.is_empty() or code[0] is not 'A'..='G' { return false }
  octave = if code[1..].starts_with("s") {
    code[1..].trim_start_chars("s")
  } else {
    code[1..].trim_start_chars("b")
  }

  octave.parse_digits(10) is not none
}

pub fn Refusal.reason(self) -> Text {
  match self {
    :unreadable => "It can’t be read, and may have been cut short or altered."
    :notes_out_of_range => "An octave here has from {fewest_notes} to {most_notes} notes."
    :scrambled(notes, flaw) => flaw.reason(notes)
    :off_the_keyboard => "It has a note that’s off the keyboard."
    :too_many_chords => "It has more than {most_chords} chords."
  }
}

// Copy link is disabled while the strip is empty.
pub proof fn comes_back(shared: Shared) {
  require not shared.piece.progression.chords.is_empty()
  claim query_for(shared).read() returns found and found == shared
}
