// The ledger, as it stands beside the street.
import fields
import extra/data_table { Query }
import ../rules/harvest { Fate }
import ../rules/ledger { Ledger, Row }
import ../rules/street { address }
import ../rules/summary { tally }
import ../state/playback
import ../state/review

pub view LedgerPanel(ledger: Ledger) {
  live counts = tally(ledger.trips)

  <section id="ledger" aria-labelledby="ledger-title">
    <div class="heading">
      <h2 id="ledger-title" tabindex="-1">
        if playback.is_harvest { "The ledger" } else { "Last harvest" }
      </h2>
      <ul class="totals">
        for fate in Fate.all {
          <li class="fate-{fate.name}"><b>"{@counts.of(fate)} "</b>{fate.name}</li>
        }
      </ul>
      <div role="status">
        if review.is_outdated {
          <p class="outdated">"The street has changed since this harvest."</p>
        }
        <p class="extent">
          "{ledger.trips.size} vegetables in {ledger.rows.size.with_noun("row", "rows")}."
        </p>
      </div>
    </div>
    <Rows rows={ledger.rows}/>
  </section>
}

// A row in words. It goes by its first vegetable's turn.
data Line { turn: Int, vegetables: Text, stops: Text, fate: Text }

Line is fields.Fields

fn line_of(row: Row) -> Line {
  Line {
    turn: row.turns[0],
    vegetables: "{row.trip.bed.crop.counted(row.turns.size)} from {address(row.trip.bed.lot)}",
    stops: row.trip.stops.map(stop => "{stop + 1}").join(", "),
    fate: row.trip.fate.name,
  }
}

view Rows(rows: List<Row>) {
  live columns = [
    data_table.column("vegetables", "Vegetables", sortable: false),
    data_table.column("stops", "Stops", sortable: false),
    data_table.column("fate", "Fate", sortable: false),
  ]

  // All the rows are on one page.
  live table = data_table.table(rows.map(line_of), line => "{line.turn}", @columns, Query {
    page_size: max(rows.size, 1),
  })

  <data_table.Table table={@table} label="Trips" cards={false} class="rows"/>
}
