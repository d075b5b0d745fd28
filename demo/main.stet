// A log viewer that uses the package. It fits a log to a small screen, and keeps the reader's place
// as the severity slider moves.

import thresholds { Bookmark, Importance, Threshold, ThresholdList }

table Severity | importance: Importance {
  debug        | 0
  info         | 1
  warning      | 2
  error        | 3
}

const lines: List<(Severity, Text)> = [
  (:info, "server started"),
  (:debug, "cache warmed"),
  (:warning, "disk is 90% full"),
  (:debug, "opening the journal"),
  (:info, "backup started"),
  (:debug, "copying the journal"),
  (:error, "backup failed"),
  (:debug, "closing the journal"),
]

// Draws the visible lines, with an arrow at the one that's nearest to the reader's place.
fn draw(log: ThresholdList<Text>, threshold: Threshold, place: Bookmark) {
  marked = log.bookmark_row(place, threshold)
  for row in 0..=log.visible_count(threshold) {
    if log.hidden_before(row, threshold) is some(hidden) and hidden > 0 {
      Console.print("    ({hidden} hidden)")
    }

    if log.nth_visible(row, threshold) is some(line) {
      arrow = if row == marked { ">" } else { " " }
      Console.print("{arrow} {line.value}")
    }
  }
}

fn main() {
  var log = ThresholdList<Text>.new()
  for (severity, message) in lines { log.push("{severity.name}: {message}", severity.importance) }

  // The reader is on "opening the journal". Their bookmark stays there while the slider moves, so
  // sliding back returns them to the same line.
  place = log.add_bookmark(3)
  Console.print("Everything:")
  draw(log, Severity.debug.importance, place)

  Console.print("\nAs much as fits in 4 lines:")
  draw(log, log.threshold_to_fit(0, log.size(), 4), place)

  Console.print("\nOnly errors, once the warning has been made one:")
  log.set_value(2, "error: disk is full")
  log.set_importance(2, Severity.error.importance)
  draw(log, Severity.error.importance, place)

  // The bookmark follows its line when earlier ones go.
  Console.print("\nEverything, once the three oldest lines have been dropped:")
  log.remove_range(0, 3)
  draw(log, Severity.debug.importance, place)
}
