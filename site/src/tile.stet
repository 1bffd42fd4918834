// The keyboard's tiles: which there are, what they're called and how they sound.
import json { Json }
import ./interval { Interval }
import ./tuning { Tuning }

const middle_c_hertz = 261.6256

// The keyboard has every name from F double flat to B double sharp. These are their places in the
// chain of fifths, where C is 0.
pub const flattest = -15
pub const sharpest = 19

// It runs from the C below middle C to the second G above it.
pub const leftmost = -30
pub const rightmost = 47

// How far along the keyboard a place is, to the right of middle C. An octave is 29.
pub fn along(place: Interval) -> Int { 5 * place.wholes + 2 * place.halves }

pub fn is_on_keyboard(place: Interval) -> Bool {
  flattest <= place.fifths() <= sharpest and leftmost <= along(place) <= rightmost
}

// A tile's place is its interval from middle C.
pub data Tile { place: Interval } where is_on_keyboard(place)
Tile is Json

pub const middle_c = Tile { place: Interval {} }

// Every tile, from left to right.
pub const all: List<Tile> = all_tiles()

fn all_tiles() -> List<Tile> {
  var found = List<Tile>()
  for wholes in -20..=20 {
    for halves in -20..=20 {
      if at(wholes, halves) is some(tile) { found.push(tile) }
    }
  }

  found.sorted_by(tile => along(tile.place))
}

pub proof fn is_listed(tile: Tile) {
  claim all.has(tile)

  prove every wholes in -20..=20 {
    every halves in -20..=20 {
      if at(wholes, halves) is some(found) { all.has(found) }
    }
  }

  prove at(tile.place.wholes, tile.place.halves) == tile
}

// The tile that's so many whole steps and half steps from middle C, if the keyboard reaches it.
pub fn at(wholes: Int, halves: Int) -> Tile? {
  claim (result is not none)
    == (flattest <= 2 * wholes - 5 * halves <= sharpest
      and leftmost <= 5 * wholes + 2 * halves <= rightmost)
  claim if result is some(tile) { tile.place.wholes == wholes and tile.place.halves == halves }

  place = Interval { wholes: try interval.Span.of(wholes), halves: try interval.Span.of(halves) }
  if is_on_keyboard(place) { Tile { place } } else { none }
}

pub fn Tile.moved(self, by: Interval) -> Tile? {
  at(@place.wholes + by.wholes, @place.halves + by.halves)
}

pub fn Tile.interval_to(self, other: Tile) -> Interval {
  claim @moved(result) == other

  Interval {
    wholes: other.place.wholes - @place.wholes,
    halves: other.place.halves - @place.halves,
  }
}

// How many of the tuning's steps it is above middle C.
pub fn Tile.steps(self, tuning: Tuning) -> Int {
  // A whole step is two fifths less an octave, and a half step is three octaves less five fifths.
  claim result
    == @place.wholes * (2 * tuning.fifth - tuning.notes)
      + @place.halves * (3 * tuning.notes - 5 * tuning.fifth)

  @place.steps(tuning)
}

// Its step within the octave, where every C is 0.
pub fn Tile.step_in_octave(self, tuning: Tuning) -> Int {
  claim 0 <= result < tuning.notes and (@steps(tuning) - result) % tuning.notes == 0

  @steps(tuning).floor_mod(tuning.notes)
}

// Middle C has the same pitch in every tuning.
pub fn Tile.hertz(self, tuning: Tuning) -> F64 {
  middle_c_hertz * (F64(@steps(tuning)) / F64(tuning.notes)).exp2()
}

// In no tuning that's allowed does a higher note hide where a player expects a lower one.
pub proof fn layout_is_in_order(tuning: Tuning, from: Tile, to: Tile) {
  spec wholes = from.interval_to(to).wholes
  spec halves = from.interval_to(to).halves
  claim if wholes >= 0 and halves >= 0 and from != to { from.steps(tuning) < to.steps(tuning) }

  // A sharp is a whole step up and a half step down.
  claim if wholes == 1 and halves == -1 { from.steps(tuning) < to.steps(tuning) }
  claim if from.interval_to(to) == interval.octave {
    to.steps(tuning) == from.steps(tuning) + tuning.notes
  }
}
