// A table of every playable tuning, to sort by purity and to listen to.
import fields
import extra/data_table
import ./button { Button }
import ./chord { Chord }
import ./instrument
import ./keeper
import ./names
import ./purity
import ./survey { Goal }
import ./tile
import ./tuning { Tuning }

// The table sorts by these fields. Each that's named for a Goal has the size of its miss.
data Row { notes: tuning.Notes, fifth: F64, major_third: F64, minor_third: F64, seventh: F64 }
Row is fields.Fields

const rows: List<Row> = tuning.playable.map(it => Row {
  notes: it.notes,
  fifth: survey.best(:fifth, it).miss.abs(),
  major_third: survey.best(:major_third, it).miss.abs(),
  minor_third: survey.best(:minor_third, it).miss.abs(),
  seventh: survey.best(:seventh, it).miss.abs(),
})

pub view Comparison() {
  live columns = [data_table.column("notes", "Notes", width: 88)]
    + Goal.all.map(goal => data_table.column(goal.name, "{goal.title} {goal.ratio.label()}"))
  live table =
    data_table.table(rows, row => "{row.notes}", @columns, default_sort: "notes", is_paged: false)

  <section class="comparison">
    <h2>"Which tuning is purest?"</h2>
    <p>
      "Each entry is the best tile to play above C, and its miss in cents. Press one to hear it, and again to stop."
    </p>
    <data_table.Table
      table={@table}
      label="Tunings"
      cards={false}
      class="pin-first"
      style.max-height="33rem"
    >
      view cell(row, field) {
        if Goal.from_name(field) is some(goal) {
          <Entry goal={goal} within={Tuning(row.notes) catch _ { panic("each row is playable") }}/>
        } else {
          <strong>"{row.notes}"</strong>
        }
      }
    </data_table.Table>
  </section>
}

view Entry(goal: Goal, within: Tuning) {
  live best = survey.best(goal, within)
  live pair = Chord.of([tile.middle_c, @best.tile])

  // A progression that's passing through this pair doesn't count, so a press then holds it.
  live is_sounding =
    not keeper.is_playing and instrument.tuning == within and instrument.sounding == @pair

  fn toggle() {
    if @is_sounding { return instrument.silence_and_end_hold() }
    instrument.tune(within.notes)
    instrument.hold(@pair)
  }

  <Button
    class="small ghost entry"
    class.sweet={@best.miss.abs() < 2.5}
    aria-pressed={@is_sounding}
    on.press={toggle()}
  >
    <b>{names.of_note(@best.tile)}</b>
    " {purity.signed(@best.miss, 1)}"
  </Button>
}
