// The counts, a stand at a time.
import fields
import extra/data_table
import ../rules/item { ItemId }
import ../rules/tally { Counts, count_seats }
import ../state/arena
import ../state/results
import ../state/selection
import ./totals { StatusBar }

data Line { id: ItemId, name: Text, counts: Counts }
pub Line is fields.Fields

const columns = [
  data_table.column("name", "Stand", cell_class: "wrap"),
  data_table.column("counts.clear", "Clear", width: 56),
  data_table.column("counts.restricted", "Restricted", width: 86),
  data_table.column("counts.unusable", "Unusable", width: 82),
]

pub view Stands() {
  live lines = arena.plan.items.filter(item => item.shape is :stand(_)).map(stand => {
    findings = results.survey.findings.filter(it => it.seat.id.stand == stand.id)
    Line { id: stand.id, name: stand.name, counts: count_seats(findings) }
  })

  live table = data_table.table(@lines, line => "{line.id}", columns, is_paged: false)

  <data_table.Table
    table={@table}
    class="stands"
    label="Stands"
    empty="There are no stands yet."
    cards={false}
  >
    view cell(line, field) {
      if field == "name" {
        <button class="plain stand" on.click={selection.choose_item(line.id)}>
          {line.name}<StatusBar counts={line.counts}/>
        </button>
      } else {
        {@table.cell_text(line, field)}
      }
    }
  </data_table.Table>
}
