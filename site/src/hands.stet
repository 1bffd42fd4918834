// What the player is doing: which tiles are under her fingers, and which she has left held.
import ./chord { Chord, has_same_intervals }
import ./interval { Interval }
import ./tile { Tile }

pub type Finger = key(code: Text) | pointer(id: Int)

// A press on a tile that's already held is a grip. It lets go of that tile if it ends there, and
// otherwise it drags the whole chord.
type Gesture = press | grip | drag

data Touch { finger: Finger, tile: Tile, gesture: Gesture }

pub type Hands {
  pub readonly is_holding: Bool = false,
  pub readonly held: Chord = Chord(),
  touches: List<Touch> = [],
}
  claim @is_holding or @held.tiles.is_empty()

pub fn Hands.new() -> Hands { Hands {} }

pub fn Hands.sounding(self) -> Chord {
  if @is_holding { @held } else { Chord.of(@touches.map(touch => touch.tile)) }
}

pub fn Hands.is_touching(self) -> Bool { not @touches.is_empty() }

pub fn Hands.press(edit self, finger: Finger, tile: Tile) {
  gesture: Gesture = if @held.tiles.has(tile) { :grip } else { :press }
  @cancel(finger)
  @touches.push(Touch { finger, tile, gesture })
  if @is_holding { @held.add(tile) }
}

pub fn Hands.slide(edit self, finger: Finger, to: Tile) {
  claim has_same_intervals(old @held, @held)

  index = @touches.find_where(touch => touch.finger == finger) else return
  from = @touches[index].tile
  if from == to { return }
  if not @is_holding {
    @touches[index].tile = to
  } else if @touches[index].gesture != :press {
    @touches[index].gesture = :drag

    // Two fingers that both dragged the chord would move it twice as far.
    if @touches.size == 1 and @move(from.interval_to(to)) { @touches[index].tile = to }
  }
}

pub fn Hands.release(edit self, finger: Finger) {
  touch = @touches.first_where(it => it.finger == finger) else return
  if touch.gesture == :grip { @held.remove(touch.tile) }
  @cancel(finger)
}

// Ends a touch that was interrupted, which leaves the held chord as it is.
pub fn Hands.cancel(edit self, finger: Finger) { @touches.retain(touch => touch.finger != finger) }

pub fn Hands.cancel_all(edit self) { @touches.clear() }

// Returns false, and changes nothing, if part of the chord would leave the keyboard.
pub fn Hands.move(edit self, by: Interval) -> Bool {
  claim has_same_intervals(old @held, @held)
  claim if result { (old @held).moved(by) == some(@held) } else { identical(self, old self) }
  claim result == ((old @held).moved(by) is not none)

  @held = @held.moved(by) else return false
  for edit touch in @touches {
    if touch.gesture == :grip { touch.gesture = :drag }
  }

  true
}

// Like a pedal, this catches the notes that are down, and drops only those that aren't.
pub fn Hands.set_holding(edit self, is_holding: Bool) {
  @held = if is_holding { @sounding() } else { Chord() }
  @is_holding = is_holding
  for edit touch in @touches { touch.gesture = :press }
}

pub fn Hands.hold(edit self, chord: Chord) { self = Hands { is_holding: true, held: chord } }

pub fn Hands.silence(edit self) { self = Hands { is_holding: @is_holding } }
