// The scripts of the short demonstrations.
import ./chord { Chord }
import ./names
import ./tuning { Notes }

pub table Demo | title: Str {
  parting      | "Sharps leave flats"
  third        | "A third settles"
  seventh      | "A seventh locks"
  shape        | "One shape, any key"
}

pub data Scene { notes: Notes, chord: Chord, caption: Text }

pub fn Demo.scenes(self) -> List<Scene> {
  match self {
    :parting => [
      scene(12, "C♯4 D♭4", "With 12 notes, C♯ and D♭ are two names for one pitch."),
      scene(31, "C♯4 D♭4", "With 31 they part. That throb is two notes, 39 cents apart."),
      scene(19, "C♯4 D♭4", "With 19 the gap opens to 63 cents."),
      scene(17, "C♯4 D♭4", "With 17 they cross over, and C♯ is the higher."),
    ]
    :third => [
      scene(12, "C4 E4", "The piano’s major third is 14 cents wide. Listen to it flutter."),
      scene(19, "C4 E4", "With 19 notes it’s 7 cents narrow, and the flutter slows."),
      scene(31, "C4 E4", "With 31 it’s within a cent of pure, and almost still."),
    ]
    :seventh => [
      scene(12, "C4 E4 G4 B♭4", "Here is the piano’s seventh chord, restless as ever."),
      scene(31, "C4 E4 G4 B♭4", "With 31 notes the third settles, but B♭ still rubs."),
      scene(
        31,
        "C4 E4 G4 A♯4",
        "Swap B♭ for A♯, a step lower, and it rings like a barbershop quartet.",
      ),
    ]
    :shape => [
      scene(19, "C4 E4 G4", "With 19 notes, a major chord goes up 6 steps and then 5."),
      scene(19, "F♯3 A♯3 C♯4", "On F♯ it has the same shape, and the same 6 and 5."),
      scene(19, "G♭3 B♭3 D♭4", "So it does on G♭, a key that the piano can’t tell from F♯."),
    ]
  }
}

fn scene(notes: Notes, spelling: Str, caption: Text) -> Scene {
  Scene {
    notes,
    chord: Chord.of(spelling.words().list().map(name => names.tile_called(name))),
    caption,
  }
}
