// What's in a program's form, and the change that it amounts to.
import ./changes { Change }
import ./drafts { read_length }
import ./reading { Reading }
import ./records { Program, ProgramId, Records }
import ./timecode { format, parse }

pub data ProgramDraft {
  id: ProgramId,
  title: Text = "",
  year: Text = "",
  start: Text,
  length: Text = "",
}

// If no program has this id, it's blank but for the usual start.
pub fn ProgramDraft.of(all: Records, id: ProgramId) -> ProgramDraft {
  program = all.program(id) else return ProgramDraft { id, start: format(0) }
  ProgramDraft {
    id,
    title: program.title,
    year: program.year.map(it => "{it}") else "",
    start: format(program.start),
    length: format(program.length),
  }
}

pub fn ProgramDraft.read(self, all: Records) -> Reading<Change> {
  if @title.is_blank() { return :incomplete("Give the program a title.") }
  year = @year.trim().to_int()
  if not @year.is_blank() and year is not some(1000..=9999) {
    return :incomplete("Enter the year in four digits, or leave it blank.")
  }

  length = read_length(@length) else return :incomplete("Enter the running time as a timecode.")
  start = parse(@start) else return :incomplete("Enter the start as a timecode.")
  if all.program(@id) is none {
    return :complete(:add_program(Program { id: @id, title: @title.trim(), year, length, start }))
  }

  :complete(:edit_program(@id, :describe(@title.trim(), year, length, start)))
}
