// The night that's open, and the analysis of it.
import ./chart/palette { Palette }
import ./figures
import ./navigation
import ./rules/night { Night }
import ./sources/recording { Recording }
import ./sources/stories { Story }

// This is none once someone has opened logs of their own.
pub var story: Story? = Story.messenger

var seed = 1
var recording = Frozen.of(stories.generate(:messenger, 1))

pub live night = Frozen.of(Night(@recording.trace, @recording.runs))
pub live whole = @night.trace.span()
pub live clock = @recording.clock
pub live palette = Palette(@night)

// Choosing the story that's already open gives another night of it.
pub fn open_story(chosen: Story) {
  @seed = if @story == chosen { @seed + 1 } else { 1 }
  open(stories.generate(chosen, @seed))
  @story = chosen
}

pub fn open(take opened: Recording) {
  @recording = Frozen.of(opened)
  @story = none
  navigation.reset()
  figures.put_back()
}
