// The trace diagram, and the whole story of the one frame that's under its playhead.
import icons { Icon }
import ../archive
import ../rules/clearance { Gap }
import ../rules/coverage
import ../rules/records { Program }
import ../rules/spans { Span }
import ../rules/timecode
import ../rules/tracing { Shot }
import ../wording
import ./trace_diagram { TraceDiagram }

pub view Trace(program: Program, gaps: List<Gap>) {
  var sought: Int? = none
  live shots = tracing.trace(archive.records.programs, program)

  // Until it's moved, the playhead rests on the first frame that needs attention.
  live frame = min(@sought else gaps.first()?.shot.frames.from else 0, program.length - 1)
  live cuts = Set.of(@shots.map(it => it.frames.from)).keys().sorted()
  live current = @cuts.find_last_where(it => it <= @frame) else panic("every frame is in a shot")
  live showing = @shots.filter(it => it.frames.has(@frame))
  live lacking = gaps.filter(it => it.shot.frames.has(@frame)).map(it => at_frame(it.shot, @frame))

  <section class="stack">
    <header class="section-head">
      <hgroup>
        <h2>"Where the footage comes from"</h2>
        <p>"Drag along the film to follow any frame back to its reel."</p>
      </hgroup>
      <button class="ghost" disabled={@current == 0} on.click={@sought = @cuts[@current - 1]}>
        <Icon name={icons.skip_back}/>"Previous shot"
      </button>
      <button
        class="ghost"
        disabled={@current == @cuts.size - 1}
        on.click={@sought = @cuts[@current + 1]}
      >
        "Next shot"<Icon name={icons.skip_forward}/>
      </button>
    </header>
    <TraceDiagram
      shots={@shots}
      gaps={gaps}
      start={program.start}
      axis={Span { from: 0, to: program.length }}
      frame={@frame}
      on.seek={@sought = value}
    />
    <div class="inspector">
      if @showing.size > 1 {
        <p class="several">
          "This frame has {@showing.size} pictures, and {if @lacking.is_empty() { "is" } else { "isn't" }} cleared."
        </p>
      }
      for i, shot in @showing key i {
        <Lineage program={program} shot={shot} frame={@frame}/>
        <FrameLicenses
          noun={if @showing.size > 1 { "picture" } else { "frame" }}
          shot={at_frame(shot, @frame)}
          is_cleared={not @lacking.has(at_frame(shot, @frame))}
        />
      }
    </div>
  </section>
}

fn at_frame(shot: Shot, frame: Int) -> Shot {
  Shot { ..shot, frames: Span { from: frame, to: frame + 1 } }
}

view Lineage(program: Program, shot: Shot, frame: Int) {
  <ol class="lineage" aria-label="This frame's lineage">
    <Step name={program.title} frame={program.start + frame}/>
    for i, hop in shot.via key i {
      <Step
        name={wording.source(archive.records, :program(hop.program))}
        frame={archive.records.start_of(:program(hop.program)) + frame + hop.offset}
      />
    }
    <Step
      name={wording.reel_of(archive.records, shot)}
      frame={archive.records.reel(shot.reel).map(reel => reel.start + frame + shot.offset)}
    />
  </ol>
}

view Step(name: Str, frame: Int?) {
  <li>
    <small>{name}</small>
    <strong class="timecode">{frame.map(timecode.format) else "unknown"}</strong>
  </li>
}

view FrameLicenses(noun: Str, shot: Shot, is_cleared: Bool) {
  live licenses = coverage.licenses_on(archive.records.licenses, shot)

  <p class="frame-licenses">
    if is_cleared {
      <span class="status success">"This {noun} is cleared."</span>
    } else {
      <span class="status danger">"This {noun} isn't cleared."</span>
    }
    <span class="muted">
      if @licenses.is_empty() { "It has no license." } else { "Its licenses:" }
    </span>
    for license in @licenses {
      <span class="badge" data-tip="{wording.scope(license.rights)}">{license.reference}</span>
    }
  </p>
}
