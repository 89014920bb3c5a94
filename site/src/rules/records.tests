import ../sample

test "a record is found by its id, wherever it is in its list" {
  all = sample.archive().records
  for owner in all.owners { expect all.owner(owner.id) == owner }
  for reel in all.reels { expect all.reel(reel.id) == reel }
  for program in all.programs { expect all.program(program.id) == program }
  for license in all.licenses { expect all.license(license.id) == license }
  expect all.owner(none) is none and all.owner(OwnerId(each(0, 6))) is none
  expect all.reel(none) is none and all.reel(ReelId(each(0, 7))) is none
}
