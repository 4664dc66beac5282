// The bill as a CSV file, to attach to a bug report.
import csv
import ./rules/statement { Statement }

// `gains` has the standby hours gained without each of the statement's tasks.
pub fn as_csv(statement: Statement, gains: [F64?], has_paging: Bool) -> Text {
  var sheet = csv.Writer.for_people(',')
  unit = statement.unit.symbol.replace("µ", "u")
  sheet.write_row(["payer", "charge_{unit}", "standby_hours_gained"])
  for i, line in statement.lines {
    sheet.write_row([line.task, "{line.amount}", gains[i]?.to_fixed(2) else "no limit"])
  }

  sheet.write_row(["sleeping drain", "{statement.sleep}", ""])
  if has_paging { sheet.write_row(["paging", "{statement.paging}", ""]) }
  sheet.write_row(["unexplained", "{statement.unexplained}", ""])
  sheet.write_row(["measured", "{statement.measured}", ""])
  sheet.take_text()
}
