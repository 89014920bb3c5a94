// One program, and its passages in the order that they play.
import router
import ../archive
import ../desk/question
import ../forms/open_form
import ../layout { Layout }
import ../rules/records { Program, ProgramId }
import ../rules/spans { Span }
import ../rules/timecode { format_length, format_span }
import ../wording
import ./passage_list { PassageList }

view ProgramPage(id: Int) at "/programs/{id}" in Layout {
  if archive.records.program(ProgramId(id)) is some(program) {
    <ProgramDetails key={program.id} program={program}/>
  } else {
    <div class="empty">
      <h1>"This program isn't in the register"</h1><a href="/programs">"See all programs"</a>
    </div>
  }
}

view ProgramDetails(program: Program) {
  live unlogged = Span { from: program.logged_length(), to: program.length }

  fn take_to_desk() {
    question.remember(question.Question { ..question.latest, program: program.id })
    router.push("/")
  }

  <title>{program.title}</title>
  <header>
    <hgroup><h1>{program.title}</h1><p>{summary(archive.records.programs, program)}</p></hgroup>
    <button on.click={open_form.show(:program(program.id))}>"Edit details"</button>
    <button on.click={take_to_desk()}>"Check its rights"</button>
  </header>
  if not @unlogged.is_empty() {
    <p class="alert warning">
      "The last {format_length(@unlogged.size())} ({format_span(@unlogged, program.start)}) isn't logged, so it counts as uncleared."
    </p>
  }
  <PassageList program={program}/>
}

fn summary(programs: [Program], program: Program) -> Text {
  borrowers = programs.filter(it => it.draws_on(:program(program.id))).map(it => it.title)
  var parts = List<Text>()
  if program.year is some(year) { parts.push("{year}") }
  parts.push(wording.extent(program.length, program.start))
  if not borrowers.is_empty() { parts.push("Lends to {borrowers.join(", ")}") }
  parts.join(" · ")
}
