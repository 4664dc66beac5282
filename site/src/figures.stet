// The figures for the selection, or for the whole night if there's none.
import storage
import ./navigation
import ./report
import ./rules/bill
import ./rules/removal
import ./rules/saving { Capacity, Outlook }
import ./rules/statement { Statement }
import ./session

const usual_capacity: Capacity = 4000

live saved_capacity = storage.slot<Capacity>("battery-capacity", usual_capacity)
pub live capacity = @saved_capacity.value

pub live span = navigation.marked else session.whole
pub live charged = bill.of(session.night, @span)
pub live rounded = Statement(@charged)

// The standby hours gained without each line's task.
pub live gains = @rounded.lines.map(line => outlook_without(Set.of([line.task])).hours_gained())

pub fn outlook_without(tasks: Set<Text>) -> Outlook {
  removal.outlook_without(session.night, @span, tasks, @capacity)
}

pub fn set_capacity(milliampere_hours: Capacity) { @saved_capacity.set(milliampere_hours) }

pub fn download_bill() {
  sheet = report.as_csv(@rounded, @gains, session.has_paging)
  Files.download(Files.from_bytes("standby-drain.csv", "text/csv", sheet))
}
