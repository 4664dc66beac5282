// The night that's open, and the analysis of it.
import ./chart/palette { Palette }
import ./rules/night { Night }
import ./sources/stories

var recording = Frozen.of(stories.generate(:messenger, 1))

pub live night = Frozen.of(Night(@recording.trace, @recording.runs))
pub live whole = @night.trace.span()
pub live clock = @recording.clock
pub live palette = Palette(@night)
