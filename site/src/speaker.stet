// The way out to the ear. Page tests put a fake in its place, and check the pitches that it's
// given. test/sound.py measures the real one.
import ./voices { Timbre, Voice }

pub port Speaker {
  // Plays just these voices from now on. `volume` is from 0 to 1.
  play(voices: [Voice], timbre: Timbre, volume: F64)

  // A browser keeps sound off until a click or a key, and doesn't count a finger until it lifts.
  wake()
}
