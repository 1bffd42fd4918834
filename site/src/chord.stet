// A chord is a set of tiles. It knows nothing of tunings, which is why retuning can't bend it.
import json { Json }
import ./interval { Interval }
import ./tile { Tile }
import ./tuning { Tuning }

pub type Chord { pub readonly tiles: List<Tile> }
  // allow(slow-guard): there are 95 tiles, so a longer list soon repeats one.
  claim every later in 0..@tiles.size {
    every earlier in 0..later { @tiles[earlier] != @tiles[later] }
  }

pub Chord is Json

pub fn Chord.new() -> Chord { Chord { tiles: [] } }

pub fn Chord.of(tiles: [Tile]) -> Chord {
  claim every tile: Tile { result.tiles.has(tile) == tiles.has(tile) }

  var chord = Chord()
  for tile in tiles { chord.add(tile) }
  chord
}

pub fn Chord.add(edit self, tile: Tile) {
  claim every other: Tile {
    @tiles.has(other) == (other == tile or (old @tiles).has(other))
  }

  if not @tiles.has(tile) { @tiles.push(tile) }
}

pub fn Chord.plus(self, other: Chord) -> Chord {
  claim every tile: Tile {
    result.tiles.has(tile) == (@tiles.has(tile) or other.tiles.has(tile))
  }

  Chord.of(@tiles + other.tiles)
}

pub fn Chord.remove(edit self, tile: Tile) {
  claim every other: Tile {
    @tiles.has(other) == (other != tile and (old @tiles).has(other))
  }

  if @tiles.find(tile) is some(index) { _ = @tiles.remove(index) }
}

// The whole chord moves or none of it does, so the keyboard's edge never squashes it.
pub fn Chord.moved(self, by: Interval) -> Chord? {
  claim (result is none) == any tile in @tiles { tile.moved(by) is none }
  claim if result is some(after) {
    after.tiles.size == @tiles.size
      and every i in 0..@tiles.size { @tiles[i].interval_to(after.tiles[i]) == by }
  }

  claim if result is some(after) { has_same_intervals(self, after) }

  var tiles = List<Tile>()
  for tile in @tiles { tiles.push(try tile.moved(by)) }
  Chord { tiles }
}

// In every tuning, each pair of notes is the same number of steps apart in one as in the other.
pub spec fn has_same_intervals(a: Chord, b: Chord) -> Bool {
  a.tiles.size == b.tiles.size and every tuning: Tuning {
    every i in 0..a.tiles.size {
      every j in 0..a.tiles.size {
        a.tiles[j].steps(tuning) - a.tiles[i].steps(tuning)
          == b.tiles[j].steps(tuning) - b.tiles[i].steps(tuning)
      }
    }
  }
}

// In this tuning, every pitch has risen or fallen by exactly the step.
pub spec fn is_transposed(before: Chord, after: Chord, step: Interval, tuning: Tuning) -> Bool {
  after.tiles.size == before.tiles.size and every i in 0..before.tiles.size {
    after.tiles[i].steps(tuning) == before.tiles[i].steps(tuning) + step.steps(tuning)
  }
}

// Of two notes with one pitch, the one with the earlier letter comes first.
pub fn Chord.lowest_first(self, tuning: Tuning) -> List<Tile> {
  claim is_permutation(result, @tiles)
  claim every i in 1..result.size { result[i - 1].steps(tuning) <= result[i].steps(tuning) }

  @tiles.sorted_by(tile => (tile.steps(tuning), tile.place.letters()))
}
