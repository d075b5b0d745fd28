// How the speed checks in scaling.stet and bookmarks.stet time their calls and judge them.

pub const calls_in_a_round = 1024

// The longest that a whole job may take, from making its list to checking its answers.
const job_limit = 5s

// Compares calls on a small subject with the same calls on a large one.
pub data Comparison {
  rounds: Size,
  // How many times as long a call may take on the large one.
  greatest_ratio: Size,
  // The answers are added up and printed, so that the compiler can't drop the work.
  sum: Int = 0,
  has_slow_call: Bool = false,
}

// Times a call on both, and prints the times. The closure is also given its turn in the round.
pub fn Comparison.time<S>(
  edit self,
  name: Str,
  edit small: S,
  edit large: S,
  call: fn(edit S, Size) -> Int,
) {
  // Other work on the machine can only slow a round, so the quickest is the one that counts.
  var small_time = 1h, large_time = 1h
  for _ in 0..@rounds {
    small_time = min(small_time, time_a_round(edit small, edit @sum, call))
    large_time = min(large_time, time_a_round(edit large, edit @sum, call))
  }

  // The clock may only count microseconds.
  is_slow = large_time > (small_time + 1us) * @greatest_ratio
  verdict = if is_slow { "  TOO SLOW" } else { "" }
  Console.print("  {name.pad_end(26)}{small_time} and {large_time}{verdict}")
  if is_slow { @has_slow_call = true }
}

fn time_a_round<S>(edit subject: S, edit sum: Int, call: fn(edit S, Size) -> Int) -> Duration {
  start = Clock.monotonic()
  for turn in 0..calls_in_a_round { sum +%= call(edit subject, turn) }
  Clock.monotonic() - start
}

// Prints the sum, and returns whether every call was quick enough.
pub fn Comparison.finish(self) -> Bool {
  Console.print("  (sum {@sum})")
  not @has_slow_call
}

// Ends a job that began at `start`. It passes if its answers were right, and came in time.
pub fn finish_job(name: Str, start: MonotonicTime, is_right: Bool) -> Bool {
  time = Clock.monotonic() - start
  verdict = if is_right { "right" } else { "WRONG" }
  Console.print("The {name} took {time}, and its answers were {verdict}.")
  is_right and time < job_limit
}
