// A program as a strip of film, with a ribbon from each shot down to its place on its reel.
import ../archive
import ../parts/bar { Bar, percent }
import ../parts/ruler { Ruler }
import ../rules/clearance { Gap }
import ../rules/records { Reel }
import ../rules/spans { Span }
import ../rules/timecode
import ../rules/tracing { Shot }
import ../wording
import ./trace_layout { Loan, reel_x }

const tone_count = 6

pub view TraceDiagram(
  shots: List<Shot>,
  gaps: List<Gap>,
  start: Int,
  axis: Span,
  frame: Int,
  on.seek: Int,
) {
  live reels = trace_layout.reels_used(archive.records, shots)
  live middles =
    gaps.map(it => (percent(it.shot.frames.from, axis) + percent(it.shot.frames.to, axis)) / 2.0)
  live middles_in_order = @middles.sorted()

  <div class="diagram">
    <Ruler start={start} length={axis.to}/>
    <div class="strip">
      <ShotBars shots={shots} reels={@reels} axis={axis} has_labels={true}/>
      for i, gap in gaps key i {
        <Bar class="gap" span={gap.shot.frames} axis={axis}/>
        if @middles[..i].has(@middles[i]) { continue }
        <div
          class="room"
          class.is-long={i + 1 >= 100}
          style.left="{@middles[i].round_to(2)}%"
          style.width="{trace_layout.room_around(@middles_in_order, @middles[i]).round_to(2)}%"
        >
          <button
            class="plain gap-number"
            aria-label="Go to stretch {i + 1}"
            on.click={on.seek(gap.shot.frames.from)}
          >
            "{i + 1}"
          </button>
        </div>
      }
      <input
        type="range"
        aria-label="Playhead"
        aria-valuetext={timecode.format(start + frame)}
        min="0"
        max={axis.to - 1}
        value={frame}
        on.input={on.seek(value)}
      />
      <div class="playhead" style.left="{percent(frame, axis)}%"></div>
    </div>
    <Lenders shots={shots} gaps={gaps} reels={@reels} axis={axis} frame={frame}/>
    <Ribbons shots={shots} gaps={gaps} reels={@reels} axis={axis} frame={frame}/>
    <ul class="reels" aria-label="Source reels">
      for i, reel in @reels {
        <li class="tone-{i % tone_count}">
          <a href="/reels/{Int(reel.id)}">{reel.code}</a>
          if reel.title != reel.code { <span>{reel.title}</span> }
        </li>
      }
    </ul>
  </div>
}

view ShotBars(shots: List<Shot>, reels: List<Reel>, axis: Span, has_labels: Bool) {
  live rows = trace_layout.rows(shots.map(it => it.frames))

  for i, shot in shots key i {
    if reels.find_where(it => it.id == shot.reel) is some(index) {
      <Bar
        class="shot tone-{index % tone_count}"
        class.is-under={@rows[i] > 0}
        span={shot.frames}
        axis={axis}
      >
        if has_labels and @rows[i] == 0 { <span>{reels[index].code}</span> }
      </Bar>
    }
  }
}

view Lenders(shots: List<Shot>, gaps: List<Gap>, reels: List<Reel>, axis: Span, frame: Int) {
  <div class="lenders">
    <ShotBars shots={shots} reels={reels} axis={axis} has_labels={false}/>
    for i, gap in gaps if gap.shot.reel is not none key i {
      <Bar class="is-gap" span={gap.shot.frames} axis={axis}/>
    }
    for depth in 0..(shots.map(shot => shot.via.size).max() else 0) {
      <Loans loans={trace_layout.loans(shots, depth)} axis={axis}/>
    }
    <div class="playhead" style.left="{percent(frame, axis)}%"></div>
  </div>
}

view Loans(loans: List<Loan>, axis: Span) {
  live rows = trace_layout.rows(loans.map(it => it.frames))

  for row in 0..=(@rows.max() else 0) {
    <div class="lane">
      for i, loan in loans if @rows[i] == row key i {
        title = wording.source(archive.records, :program(loan.lender))
        <Bar class="loan" span={loan.frames} axis={axis} data-tip="Borrowed from {title}">
          <span>{title}</span>
        </Bar>
      }
    </div>
  }
}

view Ribbons(shots: List<Shot>, gaps: List<Gap>, reels: List<Reel>, axis: Span, frame: Int) {
  <svg viewBox="0 0 100 100" preserveAspectRatio="none" aria-hidden="true">
    for i, shot in shots key i {
      <Ribbon shot={shot} reels={reels} axis={axis} is_gap={false}/>
    }
    for i, gap in gaps key i {
      <Ribbon shot={gap.shot} reels={reels} axis={axis} is_gap={true}/>
    }
    for i, shot in shots.filter(it => it.frames.has(frame)) key i {
      index = reels.find_where(it => it.id == shot.reel) else continue
      <path
        class="thread"
        d={trace_layout.thread(percent(frame, axis), reel_x(reels, index, frame + shot.offset))}
      />
    }
  </svg>
}

view Ribbon(shot: Shot, reels: List<Reel>, axis: Span, is_gap: Bool) {
  index = reels.find_where(it => it.id == shot.reel) else return
  source = shot.reel_frames()
  top = (percent(shot.frames.from, axis), percent(shot.frames.to, axis))
  bottom = (reel_x(reels, index, source.from), reel_x(reels, index, source.to))

  <path
    class="ribbon tone-{index % tone_count}"
    class.is-gap={is_gap}
    d={trace_layout.ribbon(top, bottom)}
  />
}
