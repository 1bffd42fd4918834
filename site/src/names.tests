import ./helpers { named }

fn name_at(wholes: Int, halves: Int) -> Text? { tile.at(wholes, halves).map(it => of_tile(it)) }

fn between(low: Str, high: Str) -> Text { of_interval(named(low).interval_to(named(high))) }

test "whole steps run one way, and half steps the other" {
  expect [0, 1, 2, 3, 6].filter_map(n => name_at(n, 0)) == ["C4", "D4", "E4", "F♯4", "B♯4"]
  expect [-1, 1, 2, 3].filter_map(n => name_at(0, n)) == ["B3", "D♭4", "E♭♭4", "F♭♭4"]
  expect name_at(-1, 1) == "C♭4"
}

expect Set.of(tile.all.map(of_tile)).size == tile.all.size

test "intervals have their usual names" {
  expect between("C4", "E4") == "major third"
  expect between("E4", "G4") == "minor third"
  expect between("B3", "F4") == "diminished fifth"
  expect between("C4", "A♯4") == "augmented sixth"
  expect between("C♭4", "F♯4") == "doubly augmented fourth"
  expect between("C3", "C4") == "perfect octave"
  expect between("C4", "D5") == "major ninth"
  expect between("C3", "C5") == "perfect fifteenth"
  expect between("C3", "G4") == "perfect twelfth"
  expect between("C4", "C♭5") == "diminished octave"
  expect between("C4", "B♯4") == "augmented seventh"
  expect between("A♯♯2", "A♭♭5") == "4× diminished twenty-second"
  expect between("C♯4", "D♭4") == "diminished second"
  expect between("D♭4", "C♯4") == "reversed diminished second"
}

// Where a name such as "F♯4" is written on a staff.
fn staff_line(name: Str) -> Int {
  7 * Int(name[name.size - 1] - '0') + ("CDEFGAB".find(name[0]) else panic("it has a letter"))
}

test "every interval is named by all the letters that it spans, and an octave more keeps its quality" {
  words = """
    unison second third fourth fifth sixth seventh octave ninth tenth eleventh twelfth thirteenth
    fourteenth fifteenth sixteenth seventeenth eighteenth nineteenth twentieth twenty-first
    twenty-second
    """.words()
    .list()
  for low in tile.all {
    for high in tile.all {
      lines = staff_line(of_tile(high)) - staff_line(of_tile(low))
      (kind, size) = of_interval(low.interval_to(high)).cut_last(' ')
      expect size == words[lines.abs()]
      if lines > 0 and high.moved(interval.octave) is some(higher) {
        expect of_interval(low.interval_to(higher)) == "{kind} {words[lines + 7]}"
      }
    }
  }
}
