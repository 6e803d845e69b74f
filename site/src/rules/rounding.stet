// The whole numbers that times come to. The advice goes by these, as well as its wording.

// A time to the nearest second, which is how it's shown.
pub fn whole_seconds(time: Duration) -> Int {
  claim 1000 * result - 500 <= time.ms() < 1000 * result + 500

  (time.ms() + 500).floor_div(1000)
}

// This is rounded up, so that the queue is gone by then.
pub fn whole_minutes(clearing: Duration) -> Int { clearing.ms().ceil_div(60_000) }
