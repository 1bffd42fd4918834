import ./helpers { named, spelled }

test "each shape is spelled rightly from D" {
  expect Shape.all.filter_map(shape => shape.on(named("D4"))).map(spelled)
    == ["D4 F♯4 A4", "D4 F4 A4", "D4 F♯4 A4 C5", "D4 F♯4 A4 B♯4", "D4 E♯4 A4"]
}

expect Shape.major.on(named("E5")) is none
