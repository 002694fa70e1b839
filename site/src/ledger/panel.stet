// The ledger, as it stands beside the street.
import fields
import extra/data_table { Query }
import ../rules/harvest { Fate }
import ../rules/ledger { Ledger, Row }
import ../rules/street { address }
import ../rules/summary { tally }
import ../state/ledger_state
import ../state/playback
import ./explanation { Explanation }

pub view LedgerPanel(ledger: Ledger) {
  live counts = tally(ledger.trips)

  <section id="ledger" aria-labelledby="ledger-title">
    <div class="heading">
      <h2 id="ledger-title" tabindex="-1">
        if playback.is_harvest { "The ledger" } else { "Last harvest" }
      </h2>
      <ul class="totals">
        for fate in Fate.all {
          <li class="fate-{fate.name}"><b>"{@counts.of(fate)} "</b>{fate.name}</li>
        }
      </ul>
      <div role="status">
        if ledger_state.is_outdated {
          <p class="outdated">"The street has changed since this harvest."</p>
        }
        <p class="extent">
          <span>{extent(ledger, ledger_state.rows, ledger_state.pressed_lot)}</span>
          if ledger_state.pressed_lot is not none {
            <button class="small" on.click={show_all()}>"Show all"</button>
          } else if playback.is_harvest {
            <span>"Press a lot to look it up."</span>
          }
        </p>
      </div>
    </div>
    if not ledger_state.rows.is_empty() {
      <Rows ledger={ledger} rows={ledger_state.rows} key={ledger_state.pressed_lot else -1}/>
    }
  </section>
}

// The button goes once it's pressed, so the focus needs somewhere to be.
fn show_all() {
  ledger_state.show_all()
  Window.focus("ledger-title")
}

fn extent(ledger: Ledger, shown: [Row], pressed_lot: Int?) -> Text {
  (count, all) = (shown.sum(row => row.turns.size), ledger.trips.size)
  lot = pressed_lot else return "{count} vegetables in {shown.size.with_noun("row", "rows")}."
  share: Text = if count == 0 { "None" } else { "{count}" }
  "{share} of the {all} vegetables grew or stopped at {address(lot)}."
}

// A row in words. It goes by its first vegetable's turn.
data Line { turn: Int, vegetables: Text, stops: Text, fate: Text }

Line is fields.Fields

fn line_of(row: Row) -> Line {
  Line {
    turn: row.turns[0],
    vegetables: "{row.trip.bed.crop.counted(row.turns.size)} from {address(row.trip.bed.lot)}",
    stops: row.trip.stops.map(stop => "{stop + 1}").join(", "),
    fate: row.trip.fate.name,
  }
}

view Rows(ledger: Ledger, rows: List<Row>) {
  live columns = [
    data_table.column("vegetables", "Vegetables", sortable: false),
    data_table.column("stops", "Stops", sortable: false),
    data_table.column("fate", "Fate", sortable: false),
  ]

  // All the rows are on one page.
  live table = data_table.table(rows.map(line_of), line => "{line.turn}", @columns, Query {
    page_size: rows.size,
  })

  <data_table.Table table={@table} label="Trips" cards={false} class="rows">
    view row(index, item) {
      is_chosen = ledger_state.choice?.row == rows[index]
      <data_table.TableRow table={@table} index={index} row={item}>
        view cell(line, field) {
          match field {
            "vegetables" => <button
              id="trip-{line.turn}"
              class="plain row-link"
              aria-label="{line.vegetables} ({line.stops}, {line.fate})"
              aria-current={if is_chosen { "true" }}
              aria-expanded={is_chosen}
              on.click={press(rows[index])}
            >
              {line.vegetables}
            </button>
            "stops" => "{line.stops}"
            else => <span class="fate-{rows[index].trip.fate.name}">{line.fate}</span>
          }
        }
      </data_table.TableRow>
      if is_chosen and ledger_state.choice is some(choice) {
        <tr class="opened"><td colspan="3"><Explanation ledger={ledger} choice={choice}/></td></tr>
      }
    }
  </data_table.Table>
}

// The row may have moved, if one above it was open.
fn press(row: Row) {
  ledger_state.press_row(row)
  if ledger_state.choice is not none { Window.scroll_into_view("trip-{row.turns[0]}") }
}
