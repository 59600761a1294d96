// How each player's link to each machine did in the selected patch.
import fields
import extra/data_table
import ../logs/log { max_players }
import ../rules/link_figures { LinkFigures, index_links, link_figures }
import ../state/selection
import ../state/session

data LinkRow {
  place: Int,
  link: Text,
  median: Text,
  percentile_99: Text,
  worst: Text,
  never_arrived: Text,
  to_blame: Text,
}

LinkRow is fields.Fields

const one_page = data_table.Query { page_size: max_players * (max_players - 1) }

live indexes = index_links(session.played, session.rollback_window)

fn figure(ticks: Size?) -> Text { ticks.map(count => count.with_commas()) else "–" }

fn row_of(place: Int, figures: LinkFigures) -> LinkRow {
  LinkRow {
    place,
    link: "{session.recorded.players[figures.from]} to {session.recorded.players[figures.to]}",
    median: figure(figures.lateness?.median),
    percentile_99: figure(figures.lateness?.percentile_99),
    worst: figure(figures.lateness?.worst),
    never_arrived: figures.never_arrived.with_commas(),
    to_blame: figures.to_blame.with_commas(),
  }
}

pub view LinkTable() {
  live columns = [
    data_table.column("link", "Link", sortable: false),
    data_table.column("median", "Median", sortable: false, numeric: true),
    data_table.column("percentile_99", "99th", sortable: false, numeric: true),
    data_table.column("worst", "Worst", sortable: false, numeric: true),
    data_table.column("never_arrived", "Never arrived", sortable: false, numeric: true),
    data_table.column("to_blame", "Ticks to blame", sortable: false, numeric: true),
  ]
  live ranked = link_figures(@indexes, selection.scope)

  // A row is known by its place, since moving rows about at each step of a drag is slow.
  live rows = List.filled_by(@ranked.size, place => row_of(place, @ranked[place]))
  live table = data_table.table(@rows, row => "{row.place}", @columns, query: one_page)

  <section class="panel" aria-label="Links">
    <h2>"Whose link did it?"</h2>
    <p id="links-scope" class="hint">
      "In {selection.scope_name}"
      if session.added_delay > 0 { ", with {session.delay_label}" }
      ". The median, 99th percentile and worst say how many ticks late the inputs were."
    </p>
    <data_table.Table class="figures links" table={@table} label="Each link" cards={false}/>
  </section>
}
