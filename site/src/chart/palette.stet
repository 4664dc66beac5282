// Which color each task has. It goes by the whole night, so that it doesn't change with a
// selection.
import ../rules/activity { tasks_of }
import ../rules/bill
import ../rules/night { Night }

// The style sheet has this many colors, and one more that all the lesser tasks share.
const hue_count = 8

pub type Palette { pub readonly tasks: List<Text> }

pub fn Palette.new(night: Night) -> Palette {
  var tasks = Set.of(bill.of(night, night.trace.span()).ranking().map(it => it.0))
  tasks.add_all(tasks_of(night.activity.runs))
  Palette { tasks: tasks.into_list() }
}

pub fn Palette.hue(self, task: Str) -> Int {
  @tasks[..min(@tasks.size, hue_count)].find_where(it => it == task) else hue_count
}

pub fn Palette.used_hues(self) -> Int { min(@tasks.size, hue_count + 1) }

pub fn Palette.label(self, hue: Int) -> Text {
  if hue < hue_count or @tasks.size == hue_count + 1 { return @tasks[hue] }
  "{@tasks.size - hue_count} others"
}
