import palette
import ./helpers { named, steps_by_name }
import ./names

fn match_in(notes: tuning.Notes, a: Str, b: Str) -> Bool {
  glazing = Glazing(Tuning(notes))
  glazing.of_tile(named(a)) == glazing.of_tile(named(b))
}

test "the names that share a color change with the tuning" {
  expect match_in(12, "C♯4", "D♭3") and not match_in(19, "C♯4", "D♭3")
  expect match_in(19, "E♯4", "F♭4") and not match_in(12, "E♯4", "F♭4")
  expect not match_in(31, "E♯4", "F♭4")
}

test "the keyboard doesn't reach every step of every tuning" {
  expect [12, 19, 31, 24, 53].map(notes => Glazing(Tuning(notes)).steps.size)
    == [12, 19, 31, 12, 35]
}

test "in every tuning, the steps that are said to be reached are those that have a tile" {
  for it in tuning.playable {
    steps = tile.all.map(note => steps_by_name(names.of_tile(note), it.notes).floor_mod(it.notes))
    expect Glazing(it).steps.size == Set.of(steps).size
    expect steps.all(step => Glazing(it).steps.has(step))
  }
}

test "no two glazes are so alike that they'd pass for one" {
  for later, a in glazes {
    for b in glazes[..later] {
      (p, q) = (a.bright.to_oklab(), b.bright.to_oklab())

      // About 0.02 is the least difference that people notice.
      expect (p.0 - q.0).hypot((p.1 - q.1).hypot(p.2 - q.2)) > 0.035
    }
  }
}

test "a tile's name can be read on every glaze" {
  for glaze in glazes {
    expect palette.contrast(glaze.bright, colors.rgb(16, 19, 38)) >= 4.5
  }
}
