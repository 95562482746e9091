// The clock that play keeps time by, which is behind a port so that tests can make it jump.
pub port Stopwatch {
  // Only the difference between two readings means anything.
  read() -> Duration
}

pub data BrowserStopwatch {}

pub BrowserStopwatch is Stopwatch {
  fn read(self) -> Duration { Clock.monotonic_micros() * 1us }
}
