import ./names

fn played(codes: Str) -> Text {
  codes.words().list().filter_map(code => tile_for(code)).map(names.of_tile).join(" ")
}

expect played("KeyW KeyE KeyR KeyF KeyG KeyH KeyJ KeyM") == "C4 D4 E4 F4 G4 A4 B4 C5"
expect played("Digit3 KeyS Semicolon Comma Period Slash Digit0 Space") == "C♯4 D♭4 E♯5 D5 E5 F♯5"
expect label_for(tile.middle_c) == "W"
