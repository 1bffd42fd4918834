// What the player is doing: which tiles are under her fingers, and which she has left held.
import ./chord { Chord, has_same_intervals, is_transposed }
import ./interval { Interval }
import ./tile { Tile }
import ./tuning { Tuning }
import ./twins

pub type Finger = key(code: Text) | pointer(id: Int)

// A press on a tile that's already held is a grip. It lets go of that tile if it ends there, and
// otherwise it drags the whole chord. A drag is measured from the tile that it names, which falls
// behind the finger while the chord waits.
type Gesture = press | grip(Tile) | drag(Tile)

fn Gesture.anchor(self) -> Tile? {
  match self {
    :press => none
    :grip(tile) | :drag(tile) => tile
  }
}

// `tile` is where the finger is now, and is none if it has slid off the keyboard.
data Touch { finger: Finger, tile: Tile?, gesture: Gesture }

pub type Hands {
  pub readonly is_holding: Bool = false,
  pub readonly held: Chord = Chord(),
  // The fingers and keys that are playing. Silence or a new chord forgets them while they're down.
  touches: List<Touch> = [],
  // The fingers, and the mouse, that are on the keyboard, whether or not they're playing. Only
  // lifting takes one away.
  pub readonly landed: List<Finger> = [],
}
  claim @is_holding or @held.tiles.is_empty()
  // A grip ends as soon as its finger leaves the tile.
  claim every touch in @touches {
    if touch.gesture is :grip(tile) { touch.tile == tile }
  }
  // A finger is on one tile at a time.
  claim every later in 0..@touches.size {
    every earlier in 0..later { @touches[earlier].finger != @touches[later].finger }
  }
  // Only a held chord can be gripped or dragged.
  claim @is_holding or every touch in @touches { touch.gesture == :press }

// The claims below say what can be heard in terms of these.
spec fn Hands.sounds(self, tile: Tile) -> Bool { @sounding().tiles.has(tile) }

spec fn Hands.is_touching(self) -> Bool { not @touches.is_empty() }

spec fn Hands.is_down(self, finger: Finger) -> Bool {
  any touch in @touches { touch.finger == finger }
}

spec fn Hands.is_on(self, finger: Finger, tile: Tile?) -> Bool {
  any touch in @touches { touch.finger == finger and touch.tile == tile }
}

spec fn Hands.is_touched(self, tile: Tile) -> Bool {
  any touch in @touches { touch.tile == tile }
}

spec fn Hands.grips(self, finger: Finger, tile: Tile) -> Bool {
  any touch in @touches { touch.finger == finger and touch.gesture == :grip(tile) }
}

// Whether a tile would sound without this finger.
spec fn Hands.sounds_without(self, finger: Finger, tile: Tile) -> Bool {
  @held.tiles.has(tile)
    or (not @is_holding and any touch in @touches { touch.finger != finger and touch.tile == tile })
}

// Hold and the other fingers are as they were.
spec fn Hands.leaves_the_rest(self, before: Hands, finger: Finger) -> Bool {
  @is_holding == before.is_holding and every touch: Touch {
    touch.finger == finger or @touches.has(touch) == before.touches.has(touch)
  }
}

// The same fingers are down, on the same tiles.
spec fn Hands.has_fingers_of(self, before: Hands) -> Bool {
  @landed == before.landed
    and @touches.size == before.touches.size
    and every i in 0..@touches.size {
      @touches[i].finger == before.touches[i].finger and @touches[i].tile == before.touches[i].tile
    }
}

// This finger has left the keyboard, and no other has.
spec fn Hands.has_lifted_only(self, before: Hands, finger: Finger) -> Bool {
  every other: Finger {
    @landed.has(other) == (other != finger and before.landed.has(other))
  }
}

pub fn Hands.new() -> Hands {
  claim not result.is_holding and not result.is_touching() and result.landed.is_empty()

  Hands {}
}

pub fn Hands.sounding(self) -> Chord {
  claim if @is_holding { result == @held }
  claim if not @is_holding {
    every tile: Tile { result.tiles.has(tile) == @is_touched(tile) }
  }

  // No note is ever stuck. With Hold off and every finger lifted, there's silence.
  claim if not @is_holding and not @is_touching() { result.tiles.is_empty() }

  if @is_holding { @held } else { Chord.of(@touches.filter_map(touch => touch.tile)) }
}

// A finger has come down on the keyboard. It plays nothing unless it goes on to `press` a tile.
pub fn Hands.land(edit self, finger: Finger) {
  claim identical(self, Hands { ..old self, landed: old @landed + [finger] })

  @landed.push(finger)
}

pub fn Hands.press(edit self, finger: Finger, tile: Tile) {
  claim every note: Tile {
    @sounds(note) == (note == tile or (old self).sounds_without(finger, note))
  }

  claim @touches.has(Touch {
    finger,
    tile,
    gesture: if (old @held).tiles.has(tile) { :grip(tile) } else { :press },
  })

  claim @leaves_the_rest(old self, finger) and @landed == old @landed

  gesture: Gesture = if @held.tiles.has(tile) { :grip(tile) } else { :press }
  @touches.retain(touch => touch.finger != finger)
  @touches.push(Touch { finger, tile, gesture })
  if @is_holding { @held.add(tile) }
}

// `to` is none for a slide off the keyboard.
pub fn Hands.slide(edit self, finger: Finger, to: Tile?) {
  claim has_same_intervals(old @held, @held)
  claim @leaves_the_rest(old self, finger) and @landed == old @landed

  // The other claims go by where a finger is recorded, so that has to be where it really is.
  claim if (old self).is_down(finger) { @is_on(finger, to) } else { identical(self, old self) }

  // With Hold off, the finger's note follows it.
  claim if not @is_holding and @is_down(finger) {
    @touches.has(Touch { finger, tile: to, gesture: :press }) and every note: Tile {
      @sounds(note) == (note == to or (old self).sounds_without(finger, note))
    }
  }

  // With Hold on, a lone finger that took hold of the chord carries it as far as the finger goes,
  // if there's room. Otherwise the chord waits, and the next slide is measured from the same tile.
  claim every touch in old @touches {
    if @is_holding and touch.finger == finger {
      if touch.gesture is :grip(from) | :drag(from) and to != from {
        if (old @touches).size == 1
            and to is some(tile)
            and (old @held).moved(from.interval_to(tile)) is some(chord) {
          @held == chord and @touches.has(Touch { finger, tile, gesture: :drag(tile) })
        } else {
          @held == old @held and @touches.has(Touch { finger, tile: to, gesture: :drag(from) })
        }
      } else {
        @held == old @held and @touches.has(Touch { ..touch, tile: to })
      }
    }
  }

  index = @touches.find_where(touch => touch.finger == finger) else return
  @touches[index].tile = to
  from = @touches[index].gesture.anchor() else return
  if to == from { return }
  @touches[index].gesture = :drag(from)

  // Two fingers that both dragged the chord would move it twice as far.
  if @touches.size == 1 and to is some(tile) and @move(from.interval_to(tile)) {
    @touches[index].gesture = :drag(tile)
  }
}

pub fn Hands.release(edit self, finger: Finger) {
  claim every note: Tile {
    @sounds(note)
      == ((old self).sounds_without(finger, note) and not (old self).grips(finger, note))
  }

  claim not @is_down(finger) and @leaves_the_rest(old self, finger)
  claim @has_lifted_only(old self, finger)

  if @touches.first_where(it => it.finger == finger)?.gesture is some(:grip(tile)) {
    @held.remove(tile)
  }

  @cancel(finger)
}

// Ends a touch that was interrupted, which leaves the held chord as it is.
pub fn Hands.cancel(edit self, finger: Finger) {
  claim every note: Tile { @sounds(note) == (old self).sounds_without(finger, note) }
  claim not @is_down(finger) and @leaves_the_rest(old self, finger)
  claim @has_lifted_only(old self, finger)

  @touches.retain(touch => touch.finger != finger)
  @landed.retain(it => it != finger)
}

// Ends the touches of the computer's keys, and leaves those of a mouse or a finger.
pub fn Hands.cancel_keys(edit self) {
  claim every touch: Touch {
    @touches.has(touch) == ((old @touches).has(touch) and touch.finger is :pointer(_))
  }

  claim @held == old @held and @is_holding == old @is_holding and @landed == old @landed

  @touches.retain(touch => touch.finger is not :key(_))
}

pub fn Hands.cancel_all(edit self) {
  claim @sounding() == old @held and not @is_touching() and @is_holding == old @is_holding
  claim @landed.is_empty()

  @touches.clear()
  @landed.clear()
}

// Returns false, and changes nothing, if part of the chord would leave the keyboard.
pub fn Hands.move(edit self, by: Interval) -> Bool {
  claim has_same_intervals(old @held, @held)
  claim if result { (old @held).moved(by) == some(@held) } else { identical(self, old self) }
  claim result == ((old @held).moved(by) is not none)
  claim @is_holding == old @is_holding and @has_fingers_of(old self)

  // A finger that had hold of the chord can go on dragging it, but takes no note away as it lifts.
  claim if result {
    every i, touch in old @touches {
      @touches[i].gesture
        == if touch.gesture is :grip(from) | :drag(from) { :drag(from) } else { :press }
    }
  }

  @held = @held.moved(by) else return false
  for edit touch in @touches {
    if touch.gesture is :grip(from) { touch.gesture = :drag(from) }
  }

  true
}

// Moves the held chord by an arrow's step, to twins if need be. It returns the interval that the
// chord went by, or none if it's stuck.
pub fn Hands.nudge(edit self, step: Interval, tuning: Tuning) -> Interval? {
  claim if result is none {
    identical(self, old self)
  } else {
    is_transposed(old @held, @held, step, tuning)
  }

  claim if (old @held).moved(step) is some(chord) { @held == chord and result == step }
  claim has_same_intervals(old @held, @held) and @landed == old @landed
  claim result == twins.route((old @held).tiles, step, tuning)
  claim if result is some(by) { (old @held).moved(by) == some(@held) }

  by = try twins.route(@held.tiles, step, tuning)
  _ = @move(by)
  by
}

// Like a pedal, this catches the notes that are down, and drops only those that aren't.
pub fn Hands.set_holding(edit self, is_holding: Bool) {
  claim @is_holding == is_holding and @has_fingers_of(old self)
  claim if is_holding { @sounding() == old @sounding() }
  claim if not is_holding {
    every note: Tile { @sounds(note) == (old self).is_touched(note) }
  }

  // So the fingers that are down can lift without losing a note that was caught.
  claim every touch in @touches { touch.gesture == :press }

  @held = if is_holding { @sounding() } else { Chord() }
  @is_holding = is_holding
  for edit touch in @touches { touch.gesture = :press }
}

// Turns Hold on, and catches the notes of this chord too, which were sounding beside her own.
pub fn Hands.hold_along_with(edit self, chord: Chord) {
  claim @is_holding and @has_fingers_of(old self)
  claim every note: Tile {
    @sounds(note) == ((old self).sounds(note) or chord.tiles.has(note))
  }

  claim every touch in @touches { touch.gesture == :press }

  @set_holding(true)
  for note in chord.tiles { @held.add(note) }
}

pub fn Hands.hold(edit self, chord: Chord) {
  claim @sounding() == chord and @is_holding and not @is_touching()
  claim @landed == old @landed

  self = Hands { is_holding: true, held: chord, landed: @landed }
}

pub fn Hands.silence(edit self) {
  claim @sounding().tiles.is_empty() and @is_holding == old @is_holding and not @is_touching()
  claim @landed == old @landed

  self = Hands { is_holding: @is_holding, landed: @landed }
}
