// Where the playhead is.
import ../plan/ticks { Tick }

pub var playhead: Tick = 415

pub fn seek(tick: Tick) { @playhead = tick }
