// The swaps that have ended. An accepted one is also the list of what to hand over.
import extra/data_table { Query, ServerPage, column }
import widgets/relative_time { RelativeTime }
import ../../src/history { PastSwap }

pub const usual_page_size = 10

const columns = [
  column("partner", "With", sortable: false, cell_class: "wrap"),
  column("outcome", "Outcome", sortable: false, cell_class: "card-top"),
  column("gives", "From you", sortable: false, cell_class: "wrap"),
  column("gets", "To you", sortable: false, cell_class: "wrap"),
  column("ended_at", "When", sortable: false),
]

pub view HistoryTable(past: ServerPage<PastSwap>, on.query: Query) {
  live table = data_table.table(
    past.rows,
    swap => swap.id,
    columns,
    past.query,
    server_total: past.total,
    on.query: on.query(value),
  )

  <div class="card stack history">
    <h2>"Past swaps"</h2>
    <data_table.Table table={@table} label="Past swaps">
      view cell(swap, field) {
        is_done = swap.outcome == :accepted
        match field {
          "partner" => <div><b>{swap.partner}</b><small>{swap.message}</small></div>
          "outcome" => <span class="badge" class.success={is_done}>{swap.outcome.name}</span>
          "ended_at" => <RelativeTime at={swap.ended_at} is_past={true}/>
          else => <span class="numbers" class.unmoved={not is_done}>
            {@table.cell_text(swap, field)}
          </span>
        }
      }
    </data_table.Table>
    if past.total > usual_page_size { <data_table.Footer table={@table}/> }
  </div>
}
