// The color rule is proved of Glazing, and purity has tests of its own. These tests carry both to
// every tile on the page.
import colors { Color }
import test_tabs { BrowserTab, css, open_tab }
import ./glazes { Glaze, Glazing }
import ./helpers { FakeSpeaker, click_tile, heard, listed, pitches_by_name, steps_by_name }
import ./speaker { Speaker }
import ./tuning { Tuning }
import ./lore

with test_tabs, Speaker = FakeSpeaker {}

fn painted(property: Str, color: Color) -> Text {
  "[style*='{property}: rgb({color.red()}, {color.green()}, {color.blue()})']"
}

fn glazed(glaze: Glaze) -> Text {
  ":has(.deep{painted("fill", glaze.deep)}):has(.bright{painted("fill", glaze.bright)})"
}

// What's written on each element that one of the selectors matches. The selectors name the right
// colors, so an element that has the wrong ones is missing from the list.
fn written_on(tab: BrowserTab, selectors: [Text]) -> List<Text> {
  tab.texts(css(selectors.join(", "))).map(text => text.replace(" ", "")).sorted()
}

fn name_on(it: Tile) -> Text {
  if names.of_tile(it) is "C3" | "C4" | "C5" { names.of_tile(it) } else { names.of_note(it) }
}

// Such as "F♯6", for a star with that name on step 6.
fn labels(within: Tuning) -> List<Text> {
  tile.all
    .map(it => {
      step = steps_by_name(names.of_tile(it), within.notes).floor_mod(within.notes)
      "{name_on(it)}{step}"
    })
    .sorted()
}

fn at_place(it: Tile) -> Text {
  center = geometry.center(it)
  "[transform='translate({center.x} {center.y})']"
}

test "in every tuning, every tile and every bead has its own name, step and colors" {
  set_time_limit(120s)
  tab = open_tab("/")
  beads = tile.all.filter(
    it => names.octave_number(it) == 4 and names.sharps(it.place.fifths()).abs() <= 1
  )
  expect tab.count(css(".tile")) == 95 and tab.count(css(".bead")) == 21
  for within in tuning.playable {
    tab.type("Notes in the octave", "{within.notes}")
    glazing = Glazing(within)
    stars = tile.all.map(
      it => ".tile[aria-label='{names.of_tile(it)}']{at_place(it)}{glazed(glazing.of_tile(it))}"
    )
    expect written_on(tab, stars) == labels(within)
    circles = beads.map(
      it => ".bead[data-name='{names.of_note(it)}']:has(circle{painted("fill", glazing.of_tile(it).bright)})"
    )
    expect written_on(tab, circles) == beads.map(names.of_note).sorted()
  }
}

test "in every tuning, every tile keeps its colors while it sounds, and has its own pitch" {
  set_time_limit(300s)
  tab = open_tab("/")
  tab.click("Hold")
  all_names = tile.all.map(names.of_tile)
  for index, name in all_names {
    click_tile(tab, name)
    expect tab.attribute(css(".tile[aria-label='{name}']"), "aria-pressed") == "true"
    expect heard() == pitches_by_name(all_names[..index + 1], 12)
  }

  for within in tuning.playable {
    tab.type("Notes in the octave", "{within.notes}")
    glazing = Glazing(within)
    raised = tile.all.map(it => ".raised{at_place(it)}{glazed(glazing.of_tile(it))}")
    expect written_on(tab, raised) == labels(within)
    expect heard() == pitches_by_name(all_names, within.notes)

    // The list is in order of pitch.
    rows = listed(tab).words().list().map(name => "{name}")
    expect rows.sorted() == all_names.sorted()
    expect rows == rows.sorted_by(name => steps_by_name(name, within.notes))
    swatches = List.filled_by(rows.size, row => {
      color = glazing.of_tile(names.tile_called(rows[row])).bright
      ".readout li:nth-child({row + 1}) .swatch{painted("background-color", color)}"
    })

    expect written_on(tab, swatches) == all_names.sorted()
  }
}

test "every star's fullness and figure show its own interval from the lowest note" {
  set_time_limit(120s)
  tab = open_tab("/")
  tab.click("Cents off pure")
  tab.click("Hold")
  for name in ["E4", "A3"] { click_tile(tab, name) }
  for notes in lore.landmarks {
    tab.click("{notes} notes")
    var stars = List<Text>(), figures = List<Text>()
    for it in tile.all {
      name = names.of_tile(it)
      miss =
        purity.of_steps(steps_by_name(name, notes) - steps_by_name("A3", notes), Tuning(notes)).miss

      // A star shrinks from 0.95 when it's pure to 0.62 when it's 24 cents out.
      scale = (0.95 - 0.33 * min(miss.abs(), 24.0) / 24.0).round_to(2)
      stars.push(".tile[aria-label='{name}']:has(.bright[style*='scale: {scale};'])")
      figures.push("{name_on(it)}{purity.signed(miss, 0)}")
    }

    expect written_on(tab, stars) == figures.sorted()
  }
}
