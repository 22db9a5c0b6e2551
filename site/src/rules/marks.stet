// What the chart of a take has to show, and the list of its rejected taps.
import ./bar { bar_of }
import ./matching { Rejection, Verdict }
import ./takes { Take, bars_per_take }

// A tap that came `offset` milliseconds after the click's own time for `step`.
pub data Mark { step: Int, offset: Int, rejection: Rejection? }

pub data RejectedTap { step: Int, reason: Rejection }

pub data Row { key bar: Int, marks: List<Mark> }

pub fn marks_of(tapped: Take, verdicts: [Verdict]) -> List<Mark> {
  require verdicts.size == tapped.taps.size

  // Each tap has a mark, which is where the tap came, and says whether it was rejected.
  claim result.size == tapped.taps.size
  claim every i, mark in result {
    mark.step * tapped.pace.step_ms + mark.offset == tapped.taps[i]
      and mark.step == verdicts[i].step
      and mark.rejection == verdicts[i].rejection
  }

  List.filled_by(verdicts.size, i => Mark {
    step: verdicts[i].step,
    offset: tapped.taps[i] - verdicts[i].step * tapped.pace.step_ms,
    rejection: verdicts[i].rejection,
  })
}

pub fn rejected_taps(verdicts: [Verdict]) -> List<RejectedTap> {
  // Every rejected tap is listed once, in order, whatever its reason, and no matched tap is.
  spec rejected = verdicts.filter(verdict => verdict.rejection is not none)
  claim result.size == rejected.size
  claim every i, tap in result {
    tap.step == rejected[i].step and rejected[i].rejection == tap.reason
  }

  var listed = List<RejectedTap>()
  for verdict in verdicts {
    if verdict.rejection is some(reason) { listed.push(RejectedTap { step: verdict.step, reason }) }
  }

  listed
}

// There's a row for each bar of the take, and for any before or after it that were tapped in.
pub fn rows_of(marks: [Mark]) -> List<Row> {
  claim every mark in marks {
    any row in result { row.marks.has(mark) }
  }

  // No bar has two rows, and a row has just its own bar's marks, so no tap is drawn twice.
  claim every i, row in result {
    row.bar == result[0].bar + i
      and row.marks == marks.filter(mark => mark.step.floor_div(8) == row.bar)
  }

  var first = 0, last = bars_per_take - 1
  for at, mark in marks {
    invariant every done in marks[..at] { first <= bar_of(done.step) <= last }

    first = min(first, bar_of(mark.step))
    last = max(last, bar_of(mark.step))
  }

  rows = List.filled_by(last - first + 1, i => Row {
    bar: first + i,
    marks: marks.filter(mark => bar_of(mark.step) == first + i),
  })

  prove every mark in marks { rows[bar_of(mark.step) - first].marks.has(mark) }
  rows
}

test "a tap in the count-in gets a row of its own, and an empty bar still has one" {
  early = Mark { step: -2, offset: 5, rejection: :too_soon }
  good = Mark { step: 8, offset: -20, rejection: none }
  expect rows_of([early, good]).map(row => (row.bar, row.marks.size))
    == [(-1, 1), (0, 0), (1, 1), (2, 0), (3, 0)]
}
