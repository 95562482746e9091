// Time is counted in whole ticks, so that no moment is ever half inside the exposure.

pub const per_second = 20
pub const tick_time = 1s / per_second
pub const last_tick = 60 * per_second

pub type Tick = Int where 0 <= it <= last_tick

// The ticks from `from` up to `to`, which is left out.
pub data Span { from: Tick, to: Tick } where from < to

pub fn Span.has(self, tick: Int) -> Bool { @from <= tick < @to }

pub fn Span.length(self) -> Int { @to - @from }

pub fn nearest_tick(seconds: F64) -> Tick {
  (seconds * F64(per_second)).round().to_int_clamped(0, last_tick)
}

pub fn to_seconds(ticks: Int) -> F64 { F64(ticks) / F64(per_second) }

pub fn to_duration(ticks: Int) -> Duration { tick_time * ticks }

// Writes a time as "3 s" or "3.25 s".
pub fn time_text(ticks: Int) -> Text { "{to_seconds(ticks)} s" }

expect time_text(60) == "3 s" and time_text(65) == "3.25 s"
expect nearest_tick(1.49) == 30 and nearest_tick(-4.0) == 0 and nearest_tick(99.0) == last_tick
