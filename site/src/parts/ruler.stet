// The times along the top of a program or a reel.
import ../rules/spans { Span }
import ../rules/timecode { frames_per_second }
import ./bar { percent }

const seconds_per_step = [1, 5, 10, 30, 60, 120, 300, 600, 1800, 3600, 18_000]

// The round times, in seconds, that divide these timecodes into no more than about seven parts.
// After a later start the labels are longer, so there are fewer.
fn marks(axis: Span) -> List<Int> {
  parts = if axis.from == 0 { 7 } else { 4 }
  seconds = axis.size() / frames_per_second
  step = seconds_per_step.first_where(it => it * parts >= seconds) else 72_000
  first = axis.from.ceil_div(step * frames_per_second)
  last = axis.to / (step * frames_per_second)
  List.filled_by(last + 1 - first, i => (first + i) * step)
}

fn clock_time(seconds: Int) -> Text {
  if seconds < 3600 { return "{seconds / 60}:{(seconds % 60).zero_pad(2)}" }
  "{seconds / 3600}:{(seconds / 60 % 60).zero_pad(2)}:{(seconds % 60).zero_pad(2)}"
}

pub view Ruler(start: Int, length: Int) {
  live axis = Span { from: start, to: start + length }
  live edge = if start > 0 { 10.0 } else { 4.0 }

  <div class="ruler" class.has-long-labels={start > 0} aria-hidden="true">
    for seconds in marks(@axis) {
      left = percent(seconds * frames_per_second, @axis)
      <span
        class.at-start={left < @edge}
        class.at-end={left > 100.0 - @edge}
        style.left="{left.round_to(2)}%"
      >
        {clock_time(seconds)}
      </span>
    }
  </div>
}

fn labels(from: Int, to: Int) -> List<Text> { marks(Span { from, to }).map(clock_time) }

expect labels(0, 1) == ["0:00"]
expect labels(0, 90 * 60 * 25) == ["0:00", "30:00", "1:00:00", "1:30:00"]
expect labels(3595 * 25 + 1, 3625 * 25) == ["1:00:00", "1:00:10", "1:00:20"]
expect labels(26, 30).is_empty()
