import test_tabs { BoundingBox, BrowserTab, css, open_blank_tab, open_tab, wait }
import ./geometry
import ./speaker { Speaker }
import ./voices { Timbre, Voice }
import ./chord { Chord }
import ./names
import ./tile { Tile }

pub fn named(name: Str) -> Tile { names.tile_called(name) }

// Reads a chord such as "C4 E4 G4".
pub fn chord_of(text: Str) -> Chord { Chord.of(text.words().list().map(name => named(name))) }

pub fn spelled(chord: Chord) -> Text { chord.tiles.map(names.of_tile).join(" ") }

pub data FakeSpeaker {}

pub FakeSpeaker is Speaker {
  fn play(self, _voices: [Voice], _timbre: Timbre, _volume: F64) {}
  fn wake(self) {}
}

// The frequencies that can be heard now, such as "261.6 392.0". They have to be equally strong.
pub fn heard() -> Text {
  call = Speaker.play.calls.last() else return ""
  audible = call.args.voices.filter(voice => voice.level > 0.0)
  expect audible.all(voice => voice.level == audible[0].level)
  audible.map(voice => voice.hertz).sorted().map(hertz => hertz.to_fixed(1)).join(" ")
}

pub fn open_phone(address: Str, width: Int = 390, height: Int = 844) -> BrowserTab {
  tab = open_blank_tab()
  tab.add_touch_screen()
  tab.resize(width, height)
  tab.visit(address)
  tab
}

pub const laptop = BoundingBox { x: 0.0, y: 0.0, width: 1366.0, height: 768.0 }
pub const phone = BoundingBox { x: 0.0, y: 0.0, width: 390.0, height: 844.0 }

pub fn is_inside(box: BoundingBox, frame: BoundingBox) -> Bool {
  frame.x <= box.x
    and box.x + box.width <= frame.x + frame.width
    and frame.y <= box.y
    and box.y + box.height <= frame.y + frame.height
}

// After a scroll, this keeps the next finger from being taken for one that brakes the page.
pub fn let_page_rest() { wait(250ms) }

// These are targets for two of the sliders.
pub const chart = "Notes in the octave"
pub const low_high = "Slide along the keyboard"

// A target for one part of a tile's drawing.
pub fn part(name: Str, class: Str) -> Text { css(".tile[aria-label='{name}'] .{class}") }

pub fn point_at_tile(tab: BrowserTab, name: Str) {
  center = geometry.center(named(name))
  tab.point_at(css("#field"), center.x, center.y)
}

pub fn touch_tile(tab: BrowserTab, name: Str, finger: Int) {
  center = geometry.center(named(name))
  tab.finger_down(css("#field"), center.x, center.y, finger: finger)
}

pub fn click_tile(tab: BrowserTab, name: Str) { tab.click(css(".tile[aria-label='{name}']")) }

// Clicks the slider at a tuning's dot.
pub fn click_dot(tab: BrowserTab, notes: Int) {
  dot = tab.bounding_box(css(".column:nth-child({notes - 4} of .column) i"))
  slider = tab.bounding_box(css(".slider"))
  tab.point_at(css(".slider"), dot.x + dot.width / 2.0 - slider.x, 20.0)
  tab.pointer_down()
  tab.pointer_up()
}

// The names of the tiles that are drawn as pressed, from left to right.
pub fn lit(tab: BrowserTab) -> Text { tab.texts(css(".tile[aria-pressed=true] .name")).join(" ") }

// The notes in the list, from the lowest, such as "C4 E4 G4".
pub fn listed(tab: BrowserTab) -> Text { tab.texts(css(".swatch")).join(" ") }

// The number of notes that the page says an octave has, such as "19".
pub fn tuning_shown(tab: BrowserTab) -> Text { tab.texts(css(".count strong")).join(" ") }

pub fn is_holding(tab: BrowserTab) -> Bool {
  state = tab.attribute("Hold", "aria-pressed")
  expect state == "true" or state == "false"
  state == "true"
}

// These are what an arrow's notice can say.
pub const respelled = "Changed the spelling to stay on the keyboard."
pub const chord_is_stuck = "That would take the chord off the keyboard."

pub const progression_is_stuck =
  "That would take a note of the progression off the keyboard, so nothing moved."

// Keeps each of these chords, such as "C4 E4 G4", and leaves Hold on and nothing sounding.
pub fn keep(tab: BrowserTab, chords: [Text]) {
  if not is_holding(tab) { tab.click("Hold") }
  tab.press("escape")
  for chord in chords {
    for name in chord.words() { click_tile(tab, name) }
    tab.click("Keep")
    tab.press("escape")
  }
}

pub const cadence: List<Text> = ["C4 E4 G4", "C4 F4 A4", "B3 D4 G4"]

pub const short_link = "/?chords=D4-E4&pace=1&notes=19"

// What the strip reads.
pub fn kept(tab: BrowserTab) -> List<Text> { tab.texts(css(".kept")) }

// A target for one of the strip's chords, where the first is 1.
pub fn kept_chord(number: Int) -> Text { css("#strip li:nth-child({number}) .kept") }

pub fn open_with_a4_kept(at: Str) -> BrowserTab {
  tab = open_tab("/")
  keep(tab, ["A4"])
  tab.visit(at)
  tab
}

pub fn tuning_and_pace(tab: BrowserTab) -> Text {
  ([tuning_shown(tab)] + tab.texts(css(".paces [aria-pressed=true]"))).join(", ")
}

pub fn is_shared(tab: BrowserTab) -> Bool { tab.is_visible("Shared with you.") }

// How many steps above middle C a note such as "F♯4" is. This goes by the name alone, as a textbook
// would, and uses none of the page's code.
pub fn steps_by_name(name: Str, notes: Int) -> Int {
  fifth = (F64(notes) * 1.5.log2()).round().to_int_clamped()
  (whole, half) = (2 * fifth - notes, 3 * notes - 5 * fifth)
  major_scale = [whole, whole, half, whole, whole, whole]
  letter = "CDEFGAB".find(name[0]) else panic("{name} starts with a letter")
  sharps = name.chars.list().count(it => it == '♯') - name.chars.list().count(it => it == '♭')
  octave = Int(name[name.size - 1] - '0')
  major_scale[..letter].sum() + sharps * (whole - half) + (octave - 4) * notes
}

// What `heard` should give while these notes sound.
pub fn pitches_by_name(sounding: [Text], notes: Int) -> Text {
  var steps = List<Int>()
  for step in Set.of(sounding.map(name => steps_by_name(name, notes))) { steps.push(step) }
  steps.sorted().map(step => (261.6256 * 2.0.pow(F64(step) / F64(notes))).to_fixed(1)).join(" ")
}
