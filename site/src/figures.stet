// The figures for the selection, or for the whole night if there's none.
import ./navigation
import ./rules/bill
import ./rules/saving { Capacity, Outlook }
import ./rules/statement { Statement }
import ./session

pub var capacity: Capacity = 4000

pub live span = navigation.marked else session.whole
pub live charged = bill.of(session.night, @span)
pub live rounded = Statement(@charged)

pub fn outlook_without(tasks: Set<Text>) -> Outlook {
  saving.outlook(session.night, @span, tasks, @capacity)
}
