import test_tabs { BrowserTab, css }
import ./geometry
import ./speaker { Speaker }
import ./voices { Timbre, Voice }
import ./chord { Chord }
import ./names
import ./tile { Tile }

pub fn named(name: Str) -> Tile { names.tile_called(name) }

// Reads a chord such as "C4 E4 G4".
pub fn chord_of(text: Str) -> Chord { Chord.of(text.words().list().map(name => named(name))) }

pub fn spelled(chord: Chord) -> Text { chord.tiles.map(names.of_tile).join(" ") }

pub data FakeSpeaker {}

pub FakeSpeaker is Speaker {
  fn play(self, _voices: [Voice], _timbre: Timbre, _volume: F64) {}
  fn wake(self) {}
}

// The frequencies that can be heard now, such as "261.6 392.0".
pub fn heard() -> Text {
  call = Speaker.play.calls.last() else return ""
  audible = call.args.voices.filter(voice => voice.level > 0.0)
  audible.map(voice => voice.hertz).sorted().map(hertz => hertz.to_fixed(1)).join(" ")
}

// A target for one part of a tile's drawing.
pub fn part(name: Str, class: Str) -> Text { css(".tile[aria-label='{name}'] .{class}") }

pub fn point_at_tile(tab: BrowserTab, name: Str) {
  center = geometry.center(named(name))
  tab.point_at(css("#field"), center.x, center.y)
}

pub fn touch_tile(tab: BrowserTab, name: Str, finger: Int) {
  center = geometry.center(named(name))
  tab.finger_down(css("#field"), center.x, center.y, finger: finger)
}

pub fn click_tile(tab: BrowserTab, name: Str) { tab.click(css(".tile[aria-label='{name}']")) }

// The names of the tiles that are drawn as pressed, from left to right.
pub fn lit(tab: BrowserTab) -> Text { tab.texts(css(".tile[aria-pressed=true] .name")).join(" ") }
