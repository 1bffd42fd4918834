// The computer's keys as a patch of the keyboard. A key to the right is a whole step up, and one in
// the row below is a half step up, so chords have their shapes there too.
import ./tile { Tile }

// W is middle C. The 0 key is left out, as it would be past the keyboard's edge.
const rows: List<Text> = ["123456789", "QWERTYUIOP", "ASDFGHJKL;", "ZXCVBNM,./"]

// `code` is the key's position, so the shapes hold whatever is printed on the keys.
data Key { code: Text, label: Text, tile: Tile }

const keys: List<Key> = all_keys()

fn all_keys() -> List<Key> {
  var found = List<Key>()
  for row, labels in rows {
    for column, label in labels.bytes {
      plays = tile.at(column - 1, row - 1) else panic("every key has a tile")
      found.push(Key { code: code_of(Char(label)), label: "{Char(label)}", tile: plays })
    }
  }

  found
}

fn code_of(label: Char) -> Text {
  match label {
    ';' => "Semicolon"
    ',' => "Comma"
    '.' => "Period"
    '/' => "Slash"
    '0'..='9' => "Digit{label}"
    else => "Key{label}"
  }
}

pub fn tile_for(code: Str) -> Tile? { keys.first_where(it => it.code == code)?.tile }

// What a US keyboard has printed on the key that plays this tile.
pub fn label_for(played: Tile) -> Text? { keys.first_where(it => it.tile == played)?.label }
