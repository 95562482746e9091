// Where the playhead is.
import ../plan/ticks { Tick }

pub var playhead: Tick = 400

pub fn seek(tick: Tick) { @playhead = tick }
