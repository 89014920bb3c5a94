// The sources that a list offers for some footage.
import ../rules/records { ProgramId, Records, Source }
import ../wording

pub data Offer { source: Source, label: Text }

// `within` is the program that the footage is for, if it's in the register yet.
pub fn offers_for(all: Records, within: ProgramId?) -> List<Offer> {
  reels = all.reels.map(it => Offer { source: :reel(it.id), label: "Reel {wording.reel_name(it)}" })

  names = wording.program_names(all.programs)
  others = all.programs.filter(it => it.id != within)
  lenders = others.map(it => Offer { source: :program(it.id), label: "Borrow from {names[it.id]}" })

  unknown = Offer { source: :unidentified, label: "Unidentified footage" }
  reels.sorted_by(it => it.label[..]) + lenders.sorted_by(it => it.label[..]) + [unknown]
}

pub fn option_value(source: Source) -> Text {
  match source {
    :reel(id) => "reel-{Int(id)}"
    :program(id) => "program-{Int(id)}"
    :unidentified => "unidentified"
  }
}

// The source of the option that has this value, if it's one of the offers.
pub fn source_of(offers: [Offer], value: Str) -> Source? {
  offers.first_where(it => option_value(it.source) == value)?.source
}
