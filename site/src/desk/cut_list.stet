// The gaps as a spreadsheet, to send to an editor or to an owner.
import csv
import ../rules/clearance { Gap }
import ../rules/records { Program, Records }
import ../rules/timecode { format }
import ../wording

const headings: List<Text> = [
  "Program in", "Program out", "Frames", "Reel", "Reel in", "Reel out", "Borrowed through",
  "Not licensed for", "Next step",
]

pub fn as_csv(all: Records, program: Program, gaps: [Gap]) -> Text {
  var sheet = csv.Writer.for_people(',')
  sheet.write_row(headings)
  for gap in gaps { sheet.write_row(cells(all, program, gap)) }

  // Excel needs this mark to read the file as UTF-8.
  "\u{feff}{sheet.take_text()}"
}

fn cells(all: Records, program: Program, gap: Gap) -> List<Text> {
  shot = gap.shot
  source = all.reel(shot.reel).map(reel => shot.reel_frames().shifted(reel.start))
  [
    format(program.start + shot.frames.from),
    format(program.start + shot.frames.to),
    "{shot.frames.size()}",
    wording.reel_of(all, shot),
    source.map(it => format(it.from)) else "",
    source.map(it => format(it.to)) else "",
    wording.lenders_of(all, shot),
    gap.missing.map(it => wording.scope(it)).join("; "),
    wording.next_step(all, shot),
  ]
}
