// Where each tile goes on the map.
import ../rules/areas { Area }
import ../rules/territories

// Each has its column, and then its row.
pub const tiles: List<(Area, Int, Int)> = [
  (:single(:united_states), 1, 2),
  (:single(:canada), 1, 1),
  (:single(:mexico), 1, 3),
  (:single(:colombia), 1, 4),
  (:single(:peru), 1, 5),
  (:single(:brazil), 2, 5),
  (:single(:chile), 1, 6),
  (:single(:argentina), 2, 6),
  (:rest(:other_americas), 2, 4),
  (:single(:united_kingdom), 5, 2),
  (:single(:ireland), 4, 2),
  (:single(:france), 5, 3),
  (:single(:germany), 7, 3),
  (:single(:netherlands), 6, 2),
  (:single(:belgium), 6, 3),
  (:single(:switzerland), 6, 4),
  (:single(:austria), 8, 4),
  (:single(:italy), 7, 4),
  (:single(:spain), 5, 4),
  (:single(:portugal), 4, 4),
  (:single(:greece), 9, 4),
  (:single(:norway), 7, 1),
  (:single(:sweden), 8, 1),
  (:single(:finland), 9, 1),
  (:single(:denmark), 7, 2),
  (:single(:poland), 8, 2),
  (:single(:czechia), 8, 3),
  (:single(:ukraine), 9, 2),
  (:rest(:other_europe), 9, 3),
  (:single(:turkey), 9, 5),
  (:single(:israel), 8, 5),
  (:single(:emirates), 9, 6),
  (:rest(:other_middle_east), 8, 6),
  (:single(:morocco), 5, 5),
  (:single(:egypt), 7, 5),
  (:single(:nigeria), 6, 6),
  (:single(:kenya), 7, 6),
  (:single(:south_africa), 7, 7),
  (:rest(:other_africa), 6, 5),
  (:single(:china), 11, 3),
  (:single(:south_korea), 12, 3),
  (:single(:japan), 13, 3),
  (:single(:india), 11, 4),
  (:single(:singapore), 12, 5),
  (:single(:indonesia), 13, 5),
  (:single(:australia), 12, 7),
  (:single(:new_zealand), 13, 7),
  (:rest(:other_asia_pacific), 12, 4),
]

test "each territory is on just one tile, and no two tiles share a place" {
  expect tiles.flat_map(it => areas.inside([it.0])) == territories.Territory.all
  expect Set.of(tiles.map(it => (it.1, it.2))).size == tiles.size
}
