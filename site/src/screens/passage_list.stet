// A program's edit list, with the reel frames behind each borrowed passage.
import extra/sortable { Move, Sortable }
import widgets/toasts
import ../archive
import ../forms/agreement
import ../forms/open_form
import ../parts/buttons { AddButton, EditButton }
import ../rules/changes { Change }
import ../rules/records { Passage, PassageId, Program, Source }
import ../rules/spans { Span }
import ../rules/timecode { format_length, format_span }
import ../rules/tracing { Shot }
import ../wording

// One of a passage's sources, its frames there, and the shots that they trace to.
data Layer { source: Source, frames: Span, shots: List<Shot> }

// A passage with its place in the program.
data Placed { number: Int, passage: Passage, frames: Span, layers: List<Layer> }

fn layer(lenders: [Program], source: Source, frames: Span) -> Layer {
  Layer { source, frames, shots: tracing.trace_source(lenders, source, frames, 0) }
}

fn place_passages(lenders: [Program], program: Program) -> List<Placed> {
  var placed = List<Placed>(), start = 0
  for i, passage in program.passages {
    size = passage.frames.size()
    var layers: List<Layer> = [layer(lenders, passage.source, passage.frames)]
    if passage.second is some(it) {
      layers.push(layer(lenders, it.source, Span { from: it.from, to: it.from + size }))
    }

    placed.push(Placed {
      number: i + 1,
      passage,
      frames: Span { from: start, to: start + size },
      layers,
    })

    start += size
  }

  placed
}

pub view PassageList(program: Program) {
  live placed = place_passages(archive.records.programs, program)

  fn open(id: PassageId) { open_form.show(:passage(program.id, id)) }

  action reorder(move: Move<Int>) {
    queue if running

    change: Change = :edit_program(
      program.id,
      :move_passage(PassageId(move.id), move.before.map(it => PassageId(it))),
    )
    if not await agreement.is_agreed(change) { return }
    archive.apply(change) catch fault { toasts.show(wording.refusal(fault), kind: :error) }
  }

  <section>
    <header>
      <hgroup><h2>"Passages"</h2><p>"In the order that they play. Drag one to move it."</p></hgroup>
      <AddButton on.click={open(PassageId(archive.new_id()))}>"Add passage"</AddButton>
    </header>
    if @placed.is_empty() {
      <p class="empty">"Log the first passage, from a reel or from another program."</p>
    }
    <Sortable
      class="passages"
      items={@placed}
      id={it => Int(it.passage.id)}
      name={it => "Passage {it.number}"}
      label="Passages"
      on.move={reorder(value)}
    >
      view row(it) {
        <PassageRow placed={it} start={program.start}/>
        <EditButton subject="passage {it.number}" on.click={open(it.passage.id)}/>
      }
    </Sortable>
  </section>
}

view PassageRow(placed: Placed, start: Int) {
  <div class="passage">
    <div class="lines">
      <span class="timecode">{format_span(placed.frames, start)}</span>
      <small>{format_length(placed.frames.size())}</small>
    </div>
    for i, it in placed.layers key i {
      name = wording.source(archive.records, it.source)
      <div class="lines layer">
        if i > 0 { <small>"At the same time"</small> }
        match it.source {
          :reel(id) => <a href="/reels/{Int(id)}">{name}</a>
          :program(id) => <span>"Borrowed from " <a href="/programs/{Int(id)}">{name}</a></span>
          :unidentified => <span class="danger">{name}</span>
        }
        if it.source is not :unidentified {
          <small class="timecode">{wording.frames_in(archive.records, it.source, it.frames)}</small>
        }
      </div>
      if it.source is :program(_) { <Sources shots={it.shots}/> }
    }
  </div>
}

view Sources(shots: List<Shot>) {
  <div class="sources">
    for i, shot in shots key i {
      <div class="lines">
        if shots[..i].any(it => it.frames.overlaps(shot.frames)) {
          <small>"At the same time"</small>
        }
        <span>{wording.reel_of(archive.records, shot)}</span>
        <small>
          if wording.reel_frames(archive.records, shot) is some(frames) {
            <span class="timecode">{frames}</span>
          }
          " via {wording.lenders_of(archive.records, shot)}"
        </small>
      </div>
    }
  </div>
}
