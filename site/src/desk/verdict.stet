// The answer, in a stamp and a sentence.
import ../rules/clearance { Gap }
import ../rules/cutting
import ../rules/records { Program }
import ../rules/rights { Rights }
import ../rules/timecode { format_length }
import ../wording

pub view Verdict(program: Program, request: Rights, gaps: List<Gap>) {
  live uncleared = cutting.uncleared_length(program, gaps)

  <div class="verdict" class.is-cleared={gaps.is_empty()} role="status">
    <div>
      <h2>
        {program.title} if program.year is some(year) { <small>" {year}"</small> }
      </h2>
      <p class="asked">{wording.scope(request)}</p>
      <p class="finding">
        if gaps.is_empty() {
          "Every frame of its {format_length(program.length)} is licensed for this use."
        } else {
          <strong>{format_length(@uncleared)}</strong>
          " of {format_length(program.length)} must be cleared or cut, in {gaps.size.with_noun("stretch", "stretches")}."
        }
      </p>
    </div>
    <p class="stamp">
      if gaps.is_empty() { "Cleared" } else { "Not cleared" }
    </p>
  </div>
}
