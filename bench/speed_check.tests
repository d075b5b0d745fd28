// The clock is simulated here, so each call takes just as long as it sleeps.

import system { FakeStdout }
import tasks

with Console = FakeStdout.new()

fn Comparison.time_sleeps(edit self, take small: Duration, take large: Duration) {
  @time("sleep", edit small, edit large, (edit time, _) => {
    _ = tasks.sleep(time)
    1
  })
}

test "one call that's too slow on the large subject fails the comparison" {
  (large_time, passes) = each((15ms, true), (16ms, false))
  var comparison = Comparison { rounds: 2, greatest_ratio: 15 }
  comparison.time_sleeps(1ms, large_time)
  comparison.time_sleeps(1ms, 1ms)
  expect comparison.finish() == passes
}

test "a job fails if it's wrong, or takes five seconds" {
  (time, is_right, passes) = each((4s, true, true), (4s, false, false), (5s, true, false))
  start = Clock.monotonic()
  _ = tasks.sleep(time)
  expect finish_job("job", start, is_right) == passes
}
