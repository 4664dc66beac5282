// The night that's open, and the analysis of it.
import widgets/toasts
import ./chart/palette { Palette }
import ./navigation
import ./plan
import ./rules/align
import ./rules/night { Night, Settings }
import ./sources/recording { Recording }
import ./sources/stories { Story }

// This is none once someone has opened logs of their own.
pub var story: Story? = Story.messenger
pub var settings = Settings {}

var seed = 1
var recording = Frozen.of(stories.generate(:messenger, 1))

pub live night = Frozen.of(
  Night(@recording.trace, @recording.runs, settings: @settings, timing: @recording.timing)
)

pub live whole = @night.trace.span()
pub live has_paging = @night.longest_pulse is not none
pub live clock = @recording.clock()
pub live palette = Palette(@night)

// Choosing the story that's already open gives another night of it.
pub fn open_story(chosen: Story) {
  @seed = if @story == chosen { @seed + 1 } else { 1 }
  open(stories.generate(chosen, @seed))
  @story = chosen
}

pub fn open(take opened: Recording) {
  @recording = Frozen.of(opened)
  @story = none
  @settings = Settings {}
  navigation.reset()
  plan.put_back()
}

pub fn adjust(chosen: Settings) { @settings = chosen }

pub fn line_up() {
  shift = align.best_shift(
    @recording.runs,
    @night.wake_spans,
    in_use: @settings.log_shift,
    timing: @recording.timing,
  )
  if shift == @settings.log_shift {
    toasts.show("No other shift fits the task log better.")
  } else {
    @settings.log_shift = shift
    toasts.show("The task log has been shifted to fit the wake-ups.", kind: :success)
  }
}
