fn slots(capacities: [Size], bidders: [List<Bid>]) -> List<Size?>? {
  (try cheapest(capacities, bidders)).map(bid => bid.slot)
}

test "a bidder with a choice makes way for one without" {
  either: List<Bid> = [Bid { slot: 0, cost: 0 }, Bid { slot: 1, cost: 0 }]
  only_first: List<Bid> = [Bid { slot: 0, cost: 0 }]
  expect slots([1, 1], [either, only_first]) == [1, 0]
  expect slots([1, 1], [only_first, either]) == [0, 1]
  expect slots([1, 1], [only_first, only_first]) is none
}

test "of bidders that are alike, the earlier get the cheaper slots" {
  bids: List<Bid> = [Bid { slot: 0, cost: 9 }, Bid { slot: 1, cost: 1 }]
  expect slots([5, 2], [bids, bids, bids]) == [1, 1, 0]
}

test "there's always room outside" {
  bids: List<Bid> = [Bid { slot: none, cost: 9 }, Bid { slot: 0, cost: 1 }]
  expect slots([1], [bids, bids, bids]) == [0, none, none]
}

type Small = Int where 0 <= it <= 3
type Offers = List<[Small?; 3]> where it.size <= 6

// Tries every slot for the first bidder, and so on down.
fn least_cost(capacities: [Size], bidders: [List<Bid>]) -> Int? {
  first = bidders.first() else return 0
  first
    .filter_map(bid => {
      var left = copy capacities
      if bid.slot is some(slot) { left[slot] = try Size.of(left[slot] - 1) }
      Int(bid.cost) + try least_cost(left, bidders[1..])
    })
    .min()
}

test "no other way is cheaper" (room: [Small; 3], offers: Offers) {
  capacities = room.map(size => Size(size))
  bidders =
    offers.map(costs => [0, 1, 2].filter_map(slot => Bid { slot, cost: u32(try costs[slot]) }))
  won = cheapest(capacities, bidders) else {
    expect least_cost(capacities, bidders) is none
    return
  }

  expect least_cost(capacities, bidders) == won.sum(bid => Int(bid.cost))
  for bidder, bids in bidders { expect bids.has(won[bidder]) }
  for slot, capacity in capacities { expect won.count(bid => bid.slot == slot) <= capacity }
}
