import ./worlds { Few }

fn shares_of(limit: Weight, smallest_cut: Weight, offers: [Weight]) -> List<Weight> {
  var load = Load(limit, smallest_cut)
  for offer in offers {
    if load.has_room() { load.add(offer) }
  }

  load.shares()
}

test "cuts are taken whole until the limit is reached" {
  expect shares_of(550, 0, [500, 300, 200]) == [500, 50]
  expect shares_of(500, 100, [500, 300]) == [500]
  expect shares_of(900, 100, [500, 300]) == [500, 300]
}

test "earlier cuts make way for a last one that would be too small" {
  expect shares_of(550, 100, [500, 300]) == [450, 100]
  expect shares_of(310, 100, [150, 150, 150]) == [110, 100, 100]
}

test "no more cuts come in than the limit has smallest cuts" {
  expect shares_of(199.999, 100, [150, 150]) == [150]
  expect shares_of(99.999, 100, [150]) == []
}

test "each share is between the smallest cut and its offer, and nothing is wasted" (
  limit: Few,
  smallest: Few,
  extras: [Few; 5],
) {
  offers = extras[..].map(extra => Weight(smallest + extra))
  shares = shares_of(Weight(4 * limit), Weight(smallest), offers)
  expect shares.sum() == min(Weight(4 * limit), offers[..shares.size].sum())
  for at, share in shares { expect Weight(smallest) <= share <= offers[at] }
}
