// The list of chips, with a row for each one that has been seen to break off.
import fields
import extra/data_table
import ./picture/debris { descent_colors }
import ./stage
import ./words
import ./workshop
import ./workshop/playback

pub data Entry {
  number: Int,
  descent: Int,
  step: Int,
  impact: Int,
  is_iron: Bool,
  angle: Int,
  doubled_area: Int,
}

pub Entry is fields.Fields

fn entries() -> List<Entry> {
  var found = List<Entry>()
  for at, chip in playback.seen_chips {
    found.push(Entry {
      number: at + 1,
      descent: workshop.history.descent_number(chip.blow.tick),
      step: chip.blow.step,
      impact: chip.blow.impact,
      is_iron: workshop.history.dressing_at(chip.blow.tick).on(chip.blow.step) == :iron,
      angle: chip.blow.angle,
      doubled_area: chip.doubled_area,
    })
  }

  found
}

fn show(number: Int) {
  playback.pause_at(playback.seen_chips[number - 1].blow.tick)
  stage.bring_into_view()
}

pub view Ledger() {
  live rows = entries()
  live columns = [
    data_table.column("number", "Chip"),
    data_table.column("descent", "Descent"),
    data_table.column("step", "Step"),
    data_table.column("impact", "Impact"),
    data_table.column("angle", "Corner"),
    data_table.column("doubled_area", "Weight"),
  ]
  live table = data_table.table(
    @rows,
    entry => "{entry.number}",
    @columns,
    default_sort: "number",
    is_paged: false,
  )

  <section class="ledger" aria-label="The chips">
    <header>
      <h2>"Swept off the stairs"</h2>
      <p id="total">
        "{@rows.size.with_noun("chip", "chips")}, {words.kilos(@rows.sum(entry => entry.doubled_area))}"
      </p>
    </header>
    <data_table.Table
      table={@table}
      label="Chips"
      empty="Nothing yet. Each chip will be listed here, with the step that took it."
      cards={false}
      style.max-height="26rem"
    >
      view cell(entry, field) {
        match field {
          "number" => <ChipButton entry={entry}/>
          "impact" => {
            if entry.is_iron { <span class="iron">"iron"</span> " " }
            "{words.speed(entry.impact)}"
          }
          "angle" => "{entry.angle}°"
          "doubled_area" => "{words.kilos(entry.doubled_area)}"
          else => "{@table.cell_text(entry, field)}"
        }
      }
    </data_table.Table>
  </section>
}

view ChipButton(entry: Entry) {
  <button
    class="link"
    aria-label="Show chip {entry.number}"
    disabled={not playback.can_replay}
    on.click={show(entry.number)}
  >
    <span class="tag" style.background-color={descent_colors[entry.descent - 1]}>
      "{entry.number}"
    </span>
    <span class="wide-only">"Show"</span>
  </button>
}
