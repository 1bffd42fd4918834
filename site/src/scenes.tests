import ./purity
import ./tuning { Tuning }

// The steps from each of a scene's notes to the next.
fn gaps(scene: Scene) -> List<Int> {
  steps = scene.chord.tiles.map(note => note.steps(Tuning(scene.notes)))
  List.filled_by(steps.size - 1, index => steps[index + 1] - steps[index])
}

fn gap_in_cents(scene: Scene) -> F64 { tuning.cents(gaps(scene)[0], scene.notes) }

test "the captions' figures are true" {
  expect Demo.parting.scenes().map(it => gap_in_cents(it).round()) == [0.0, 39.0, 63.0, -71.0]
  expect Demo.third.scenes().map(it => purity.signed(gap_in_cents(it) - 386.314, 1))
    == ["+13.7", "−7.4", "+0.8"]
  expect Demo.seventh.scenes().map(it => gaps(it)) == [[4, 3, 3], [10, 8, 8], [10, 8, 7]]
  expect Demo.shape.scenes().all(it => gaps(it) == [6, 5])
}
