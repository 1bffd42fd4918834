import ./chord { Chord }
import ./names
import ./tile { Tile }

pub fn named(name: Str) -> Tile {
  tile.all.first_where(it => names.of_tile(it) == name) else panic("no tile is called {name}")
}

// Reads a chord such as "C4 E4 G4".
pub fn chord_of(text: Str) -> Chord { Chord.of(text.words().list().map(name => named(name))) }

pub fn spelled(chord: Chord) -> Text { chord.tiles.map(names.of_tile).join(" ") }
