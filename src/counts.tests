// A site whose species are numbered from 0.
pub fn site_with(outings: Size, reports: [Int]) -> Counts {
  tallies = List.filled_by(reports.size, i => Tally { species_id: i, reports: reports[i] })
  Counts { outings, tallies: tallies.filter(tally => tally.reports > 0) }
}

test "pooling adds up every site, even an unknown one" {
  pooled = pool([site_with(10, [9, 2, 0]), site_with(2, [1, 1, 2])], Set.of([0]))
  expect pooled == site_with(12, [0, 3, 2])
}

test "pooling puts the species in order, whichever was met first" {
  expect pool([site_with(5, [0, 0, 1]), site_with(5, [2])], Set()) == site_with(10, [2, 0, 1])
}
