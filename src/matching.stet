// Grants each bidder one of its bids, at the least total cost. It knows nothing of processes or
// parents.
import graph

// A bid for no slot is a bid to stay outside, where there's room for everyone.
pub data Bid { slot: Size?, cost: u32 }

const source = 0
const sink = 1
const first_slot = 2

// Returns the bid that each bidder wins, or none if they can't all win one. Each slot takes as many
// bidders as its capacity. Of bidders with the same bids, the earlier get the cheaper slots.
pub fn cheapest(capacities: [Size], bidders: [List<Bid>]) -> List<Bid>? {
  // Bidders with the same bids share a node, so a thousand duplicates cost no more than one.
  var classes = Map<List<Bid>, List<Size>>()
  for bidder, bids in bidders {
    classes.get_or_insert(bids.sorted_by(bid => bid.cost), []).push(bidder)
  }

  var pipes = Pipes {}
  outside = first_slot + capacities.size
  var node_count = outside + 1
  for bids, alike in classes {
    for bid in bids {
      node = if bid.slot is some(slot) { first_slot + slot } else { outside }
      pipes.add(node_count, node, alike.size, bid.cost)
    }

    pipes.add(source, node_count, alike.size, 0)
    node_count += 1
  }

  for slot, capacity in capacities { pipes.add(first_slot + slot, sink, capacity, 0) }
  pipes.add(outside, sink, bidders.size, 0)

  network = graph.Network.from_edges(node_count, pipes.ends) else panic("every bid is for a slot")
  flow = network.min_cost_flow(source, sink, pipes.capacities, pipes.costs, bidders.size)
  if flow.total < bidders.size { return none }

  // This visits the pipes in the order that they were added.
  var won = List.filled(bidders.size, Bid { slot: none, cost: 0 }), pipe = 0
  for bids, alike in classes {
    var served = 0
    for bid in bids {
      winners = Int(flow.edge_flows[pipe])
      for bidder in alike[served..served + winners] { won[bidder] = bid }
      served += winners
      pipe += 1
    }

    pipe += 1  // The class's own pipe from the source.
  }

  won
}

type Pipes { ends: List<(Int, Int)> = [], capacities: List<u32> = [], costs: List<u32> = [] }

fn Pipes.add(edit self, from: Int, to: Int, capacity: Int, cost: u32) {
  @ends.push((from, to))
  @capacities.push(u32(capacity))
  @costs.push(cost)
}
