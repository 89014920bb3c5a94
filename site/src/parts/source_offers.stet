// The sources that a list offers for some footage.
import ../rules/records { ProgramId, Records, Source }
import ../rules/timecode { Frame }
import ../wording

pub data Offer { source: Source, label: Text, start: Frame, length: Int }

// `within` is the program that the footage is for, if it's in the register yet.
pub fn offers_for(all: Records, within: ProgramId?) -> List<Offer> {
  reels = all.reels.map(it => Offer {
    source: :reel(it.id),
    label: "Reel {wording.reel_name(it)}",
    start: it.start,
    length: it.length,
  })

  names = wording.program_names(all.programs)
  others = all.programs.filter(it => it.id != within)
  lenders = others.map(it => Offer {
    source: :program(it.id),
    label: "Borrow from {names[it.id]}",
    start: it.start,
    length: it.length,
  })

  unknown = Offer {
    source: :unidentified,
    label: "Unidentified footage",
    start: 0,
    length: timecode.max_frame,
  }

  reels.sorted_by(it => it.label[..]) + lenders.sorted_by(it => it.label[..]) + [unknown]
}

pub fn option_value(source: Source) -> Text {
  match source {
    :reel(id) => "reel-{Int(id)}"
    :program(id) => "program-{Int(id)}"
    :unidentified => "unidentified"
  }
}
