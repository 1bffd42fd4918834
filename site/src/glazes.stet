// The tiles' colors. Each step of the octave gets a glaze of its own.
import colors { Color }
import ./tile { Tile, flattest, sharpest }
import ./tuning { Tuning }

// A tile is a bright star on a deep one.
pub data Glaze { bright: Color, deep: Color }

// There has to be one for each of the keyboard's 35 names, since a fine tuning parts them all.
const glaze_count = 36

// They go once round the color wheel, in three strengths by turns, so that neighbors in hue can
// still be told apart.
const glazes: List<Glaze> = List.filled_by(glaze_count, index => mix(index))

fn mix(index: Int) -> Glaze {
  hue = (85.0 + 360.0 * F64(index) / F64(glaze_count)).to_radians()
  (lightness, chroma) = [(0.77, 0.14), (0.86, 0.095), (0.68, 0.135)][index % 3]
  Glaze {
    bright: colors.oklab(lightness, chroma * hue.cos(), chroma * hue.sin()),
    deep: colors.oklab(lightness / 2.0, 0.5 * chroma * hue.cos(), 0.5 * chroma * hue.sin()),
  }
}

// A name, by its place in the chain of fifths.
type Fifths = Int where flattest <= it <= sharpest

fn step_of_name(fifths: Fifths, tuning: Tuning) -> Int {
  (fifths * tuning.fifth).floor_mod(tuning.notes)
}

// `steps` has each step that the keyboard reaches, in the order that a chain of fifths from C
// comes to them. That gives the field bands of color, which repeat where the chain closes.
pub type Glazing { pub readonly tuning: Tuning, pub readonly steps: List<Int> }
  claim @steps.size <= glaze_count
  claim every fifths in flattest..=sharpest { @steps.has(step_of_name(fifths, @tuning)) }

pub fn Glazing.new(tuning: Tuning) -> Glazing {
  claim result.tuning == tuning

  var steps = List<Int>()
  for fifths in 0..=sharpest {
    invariant steps.size <= fifths
      and every done in 0..fifths { steps.has(step_of_name(done, tuning)) }

    add_once(edit steps, step_of_name(fifths, tuning))
  }

  for fifths in flattest..0 {
    invariant every done in flattest..=sharpest {
      fifths <= done < 0 or steps.has(step_of_name(done, tuning))
    }

    add_once(edit steps, step_of_name(fifths, tuning))
  }

  Glazing { tuning, steps }
}

fn add_once(edit steps: List<Int>, step: Int) {
  if not steps.has(step) { steps.push(step) }
}

// However few steps there are, they're spread over all of the glazes.
fn Glazing.index_of(self, step: Int) -> Int {
  position = @steps.find(step) else panic("the step of every name is listed")
  position * glaze_count / @steps.size
}

pub fn Glazing.of_tile(self, tile: Tile) -> Glaze {
  claim never panics

  proof lists_every_name(self, tile.place.fifths())
  glazes[@index_of(step_of_name(tile.place.fifths(), @tuning))]
}

spec fn share_a_color(a: Glaze, b: Glaze) -> Bool {
  a.bright == b.bright or a.deep == b.deep or a.bright == b.deep or a.deep == b.bright
}

// Two tiles have the same colors if they're the same step of the octave, and otherwise share none.
pub proof fn color_means_step(glazing: Glazing, a: Tile, b: Tile) {
  spec is_same_step = a.step_in_octave(glazing.tuning) == b.step_in_octave(glazing.tuning)
  claim if is_same_step { glazing.of_tile(a) == glazing.of_tile(b) }
  claim if not is_same_step { not share_a_color(glazing.of_tile(a), glazing.of_tile(b)) }

  // A glaze is looked up by the tile's name, which comes to the same as by its step.
  name_gives_step(a, glazing.tuning)
  name_gives_step(b, glazing.tuning)
  glazes_differ()
}

proof fn lists_every_name(glazing: Glazing, fifths: Int) {
  require flattest <= fifths <= sharpest
  claim glazing.steps.has(step_of_name(fifths, glazing.tuning))
}

proof fn name_gives_step(tile: Tile, tuning: Tuning) {
  claim step_of_name(tile.place.fifths(), tuning) == tile.step_in_octave(tuning)

  // The tile is that many fifths from C, and then a whole number of octaves.
  spec octaves = 3 * tile.place.halves - tile.place.wholes
  prove tile.steps(tuning) == tile.place.fifths() * tuning.fifth + octaves * tuning.notes
}

proof fn glazes_differ() {
  claim every i in 0..glaze_count {
    every j in 0..glaze_count { i == j or not share_a_color(glazes[i], glazes[j]) }
  }
}
