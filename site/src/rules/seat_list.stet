// Every seat with its status, as a spreadsheet for the box office.
import csv
import ./plan { Plan }
import ./survey { Survey }
import ./tally { status_of }
import ./wording { explain, item_name }

pub fn seat_list(plan: Plan, survey: Survey) -> Text {
  var sheet = csv.Writer.for_people(',')
  sheet.write_row(["Stand", "Row", "Seat", "Status", "Reasons"])
  for finding in survey.findings {
    seat = finding.seat.id
    reasons = if finding.verdict is :clear { "" } else { explain(plan, finding).join(" ") }
    cells: List<Text> = [
      item_name(plan, seat.stand),
      "{seat.row}",
      "{seat.number}",
      status_of(finding).label,
      reasons,
    ]
    sheet.write_row(cells)
  }

  sheet.take_text()
}
