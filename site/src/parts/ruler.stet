// The times along the top of a program or a reel.
import ../rules/spans { Span }
import ../rules/timecode { frames_per_second }
import ./bar { percent }

const seconds_per_step = [1, 5, 10, 30, 60, 120, 300, 600, 1800, 3600, 18_000]

// The round times, in seconds, that divide a length into no more than about seven parts.
fn marks(length: Int) -> List<Int> {
  seconds = length / frames_per_second
  step = seconds_per_step.first_where(it => it * 7 >= seconds) else 72_000
  List.filled_by(seconds / step + 1, i => i * step)
}

fn clock_time(seconds: Int) -> Text {
  if seconds < 3600 { return "{seconds / 60}:{(seconds % 60).zero_pad(2)}" }
  "{seconds / 3600}:{(seconds / 60 % 60).zero_pad(2)}:00"
}

pub view Ruler(length: Int) {
  <div class="ruler" aria-hidden="true">
    for seconds in marks(length) {
      left = percent(seconds * frames_per_second, Span { from: 0, to: length })
      <span
        class.at-start={seconds == 0}
        class.at-end={left > 96.0}
        style.left="{left.round_to(2)}%"
      >
        {clock_time(seconds)}
      </span>
    }
  </div>
}

expect marks(1) == [0]
expect marks(90 * 60 * 25).map(clock_time) == ["0:00", "30:00", "1:00:00", "1:30:00"]
