// The made-up archive that a first visit shows.
import ./rules/outlets { Outlet }
import ./rules/records {
  License, LicenseId, Owner, OwnerId, Passage, PassageId, Program, ProgramId, Records, Reel, ReelId,
  Source,
}
import ./rules/register { Register }
import ./rules/rights { Rights }
import ./rules/spans { Span }
import ./rules/terms { Term, years }
import ./rules/territories { Region, Territory }
import ./rules/timecode

pub const featured = ProgramId(3)

pub fn archive() -> Register {
  all = Records { owners: owners(), reels: reels(), programs: programs(), licenses: licenses() }
  Register.of(all) catch _ { panic("the sample's records don't fit each other") }
}

fn owners() -> List<Owner> {
  [
    Owner { id: OwnerId(1), name: "North Sound Film Archive", contact: "In house" },
    Owner { id: OwnerId(2), name: "Meridian Newsreel Library", contact: "sales@meridian.example" },
    Owner { id: OwnerId(3), name: "Estate of Ingrid Halvorsen", contact: "liv@halvorsen.example" },
    Owner { id: OwnerId(4), name: "Coastal Television", contact: "rights@coastal.example" },
    Owner { id: OwnerId(5), name: "Skyline Aerial Surveys", contact: "office@skyline.example" },
  ]
}

table Can     | code: Str | title: Str               | length: Str | owner: Int {
  harbor      | "R-101"   | "Harbor at dawn"         | "10:00"     | 1
  interviews  | "R-114"   | "Interviews on the quay" | "11:00"     | 1
  fleet       | "N-2207"  | "The fleet sails"        | "8:00"      | 2
  home_movies | "H-03"    | "Halvorsen home movies"  | "6:00"      | 3
  storm       | "C-58"    | "The great storm"        | "5:00"      | 4
  aerials     | "A-12"    | "The coast from the air" | "7:00"      | 5
}

fn Can.id(self) -> ReelId { ReelId(Int(self) + 1) }

fn Can.source(self) -> Source { :reel(@id()) }

fn reels() -> List<Reel> {
  Can.all.map(can => Reel {
    id: can.id(),
    code: can.code,
    title: can.title,
    length: at(can.length),
    owner: OwnerId(can.owner),
  })
}

fn programs() -> List<Program> {
  [
    program(1, "Coastal News No. 212", 1953, [
      (Can.fleet.source(), "1:00", "3:00"),
      (Can.storm.source(), "0:30", "2:00"),
    ]),
    program(2, "Silver Harvest", 1961, [
      (Can.harbor.source(), "0:00", "1:30"),
      (:program(ProgramId(1)), "1:00", "3:00"),
      (Can.home_movies.source(), "0:20", "1:50"),
      (Can.harbor.source(), "6:00", "7:00"),
    ]),
    program(3, "The Herring Years", 1974, [
      (Can.harbor.source(), "2:00", "4:00"),
      (Can.interviews.source(), "1:00", "3:30"),
      (:program(ProgramId(2)), "2:00", "4:30"),
      (Can.aerials.source(), "3:00", "4:30"),
      (Can.interviews.source(), "8:00", "10:00"),
      (Can.aerials.source(), "5:00", "6:30"),
    ]),
    program(4, "Voices of the Quay", 1988, [
      (Can.interviews.source(), "4:00", "8:00"),
      (Can.aerials.source(), "0:30", "1:30"),
      (Can.harbor.source(), "4:00", "5:00"),
    ]),
    program(5, "A Century of the Coast", 2003, [
      (:program(ProgramId(3)), "3:30", "5:30"),
      (:unidentified, "0:00", "0:20"),
      (Can.aerials.source(), "5:00", "6:40"),
      (Can.fleet.source(), "5:00", "6:00"),
    ]),
  ]
}

fn licenses() -> List<License> {
  (world, europe) = (Territory.all, Region.europe.territories())
  overseas: List<Territory> = [:united_states, :canada, :japan, :australia, :new_zealand]
  northern: List<Territory> = [
    :united_kingdom, :ireland, :germany, :netherlands, :norway, :sweden, :denmark,
  ]
  commonwealth: List<Territory> = [:canada, :australia, :new_zealand]
  traditional: List<Outlet> = [:television, :cinema, :festival, :education]
  screens: List<Outlet> = [:streaming, :television]
  [
    license(1, "DEED-1", :harbor, "0:00", "10:00", grant(world, Outlet.all, years(1950, none))),
    license(2, "DEED-2", :interviews, "0:00", "11:00", grant(world, Outlet.all, years(1973, none))),
    license(3, "MER-0412", :fleet, "0:00", "4:00", grant(world, traditional, years(1953, none))),
    license(
      4,
      "MER-2291",
      :fleet,
      "1:00",
      "3:30",
      grant(europe + overseas, [:streaming], years(2020, 2034)),
    ),
    license(5, "CTV-77", :storm, "0:00", "5:00", grant(europe, Outlet.all, years(1998, 2040))),
    license(6, "CTV-203", :storm, "0:00", "2:00", grant(overseas, screens, years(2022, 2028))),
    license(
      7,
      "CTV-240",
      :storm,
      "0:00",
      "3:00",
      grant(world, [:festival, :education], years(2025, 2035)),
    ),
    license(
      8,
      "HAL-1",
      :home_movies,
      "0:00",
      "00:01:02:12",
      grant(world, Outlet.all, years(1974, none)),
    ),
    license(
      9,
      "HAL-2",
      :home_movies,
      "00:01:02:12",
      "3:00",
      grant(northern + commonwealth, screens, years(2019, 2032)),
    ),
    license(
      10,
      "HAL-3",
      :home_movies,
      "0:00",
      "4:00",
      grant(world, [:festival, :education], years(2010, 2033)),
    ),
    license(11, "SKY-19", :aerials, "0:00", "7:00", grant(world, Outlet.all, years(2005, 2027))),
    license(12, "SKY-31", :aerials, "0:00", "7:00", grant(world, Outlet.all, years(2028, 2037))),
  ]
}

fn at(time: Str) -> Int {
  timecode.parse(time) else panic("the sample has a bad timecode")
}

fn program(id: Int, title: Str, year: Int, cuts: [(Source, Str, Str)]) -> Program {
  var passages = List<Passage>()
  for i, (source, from, to) in cuts {
    passages.push(Passage { id: PassageId(i), source, frames: Span { from: at(from), to: at(to) } })
  }

  Program { id: ProgramId(id), title, year, length: passages.sum(it => it.frames.size()), passages }
}

fn grant(places: [Territory], ways: [Outlet], term: Term) -> Rights {
  Rights { territories: places, outlets: ways, term }
}

fn license(id: Int, reference: Str, can: Can, from: Str, to: Str, granted: Rights) -> License {
  License {
    id: LicenseId(id),
    reference,
    owner: OwnerId(can.owner),
    reel: can.id(),
    frames: Span { from: at(from), to: at(to) },
    rights: granted,
  }
}

expect archive().records.programs.map(it => it.length / 25) == [210, 360, 720, 360, 300]
