// The clearance desk: a request on one side, and its answer on the other.
import ../archive
import ../layout { Layout }
import ../parts/rights_fields { RightsFields }
import ../rules/areas
import ../rules/clearance
import ../rules/records { Program, ProgramId }
import ../rules/rights { Rights }
import ../wording
import ./question
import ./remedies { Remedies }
import ./trace { Trace }
import ./verdict { Verdict }
import ./windows { Windows }

view Desk() at "/" in Layout {
  var asked = question.latest
  var original: ProgramId? = none
  live programs = archive.records.programs.sorted_by(it => it.title[..])
  live names = wording.program_names(@programs)

  // If a cut that was just made is undone, the desk goes back to the program that it was cut from.
  live chosen = @programs.get(
    @programs.find_where(it => it.id == @asked.program)
      else @programs.find_where(it => it.id == @original)
      else 0
  )

  task remember {
    restart on @asked

    question.remember(@asked)
  }

  <title>"Clearance desk"</title>
  if @chosen is some(program) {
    <div class="desk">
      <aside class="request stack" aria-label="Request">
        <h1>"May we show it?"</h1>
        <label>
          "Program"
          <select value={Int(program.id)} on.change={@asked.program = ProgramId(value)}>
            for choice in @programs {
              <option value="{Int(choice.id)}">{@names[choice.id]}</option>
            }
          </select>
        </label>
        <RightsFields draft={edit @asked.wanted}/>
        <p class="muted">
          "A use is cleared only if every frame is licensed for every day, territory and outlet asked for."
        </p>
        if archive.is_untouched_sample {
          <p class="muted">
            "This is a made-up archive to try. To start your own, open Backups at the top."
          </p>
        }
      </aside>
      <div class="answer">
        match @asked.wanted.read() {
          :complete(request) => {
            <Answer
              program={program}
              request={request}
              on.made={(@original, @asked.program) = (program.id, value)}
            />
            <Windows
              program={program}
              request={request}
              on.pick={@asked.wanted.territories = areas.inside([value])}
            />
          }
          :incomplete(advice) => <p class="alert" role="status">{advice}</p>
        }
      </div>
    </div>
  } else {
    <div class="empty">
      <h1>"There's nothing to clear yet"</h1>
      <p>"Record your owners, reels and licenses, and then log a program's passages."</p>
      <a class="button primary" href="/programs">"Go to programs"</a>
    </div>
  }
}

view Answer(program: Program, request: Rights, on.made: ProgramId) {
  live gaps = clearance.gaps(archive.records.programs, archive.records.licenses, program, request)

  <Verdict program={program} request={request} gaps={@gaps}/>
  <Trace key={program.id} program={program} gaps={@gaps}/>
  if not @gaps.is_empty() {
    <Remedies program={program} request={request} gaps={@gaps} on.made={on.made(value)}/>
  }
}
