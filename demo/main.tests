import system { FakeLog, FakeStdout }

test "the arrow stays near the reader's line" {
  var stdout = FakeStdout.new()
  with Console = edit stdout, Log = FakeLog.new() { main() }
  expect stdout.out.utf8_lossy() == """
    Everything:
      info: server started
      debug: cache warmed
      warning: disk is 90% full
    > debug: opening the journal
      info: backup started
      debug: copying the journal
      error: backup failed
      debug: closing the journal

    As much as fits in 4 lines:
      info: server started
        (1 hidden)
    > warning: disk is 90% full
        (1 hidden)
      info: backup started
        (1 hidden)
      error: backup failed
        (1 hidden)

    Only errors, once the warning has been made one:
        (2 hidden)
    > error: disk is full
        (3 hidden)
      error: backup failed
        (1 hidden)

    Everything, once the three oldest lines have been dropped:
    > debug: opening the journal
      info: backup started
      debug: copying the journal
      error: backup failed
      debug: closing the journal

    """
}
