// The spec's rules, proved of every `Network`. They speak of undirected wires, paths and the loads
// of homes, and so don't rely on the totals that the engine checks.
import ./network { Measure, Network, excess_at, own_share, share_for, total }

pub spec fn is_site(network: Network, id: Int) -> Bool { 0 <= id < network.sites.size }

pub spec fn feeds(network: Network, from: Int, to: Int) -> Bool {
  is_site(network, to) and network.sites[to].feed is some(feed) and feed.from == from
}

pub spec fn are_wired(network: Network, a: Int, b: Int) -> Bool {
  feeds(network, a, b) or feeds(network, b, a)
}

// A walk along wires that visits no site twice.
pub spec fn is_path(network: Network, path: [Int]) -> Bool {
  path.size > 0
    and (every id in path { is_site(network, id) })
    and (every i in 1..path.size { are_wired(network, path[i - 1], path[i]) })
    and every j in 0..path.size {
      every i in 0..j { path[i] != path[j] }
    }
}

// A path from a site to any transformer.
pub spec fn is_supply_path(network: Network, start: Int, path: [Int]) -> Bool {
  is_path(network, path)
    and path[0] == start
    and network.sites[path[path.size - 1]].kind == :transformer
}

// A home that has a wire has a path to a transformer.
pub proof fn connected_homes_are_supplied(network: Network, home: Int, neighbor: Int) {
  require is_site(network, home), network.sites[home].kind is :home(_)
  require are_wired(network, home, neighbor)
  claim is_supply_path(network, home, route(network, home))

  route_is_path(network, home)
  serves_itself(network, home)
  supplied_by_root(network, home)
}

// No site has a second path, to the same transformer or another. So none joins two transformers.
pub proof fn supply_paths_are_unique(network: Network, start: Int, path: [Int]) {
  require is_supply_path(network, start, path)
  claim path == route(network, start)
  decreases path.size

  if path.size > 1 {
    supply_paths_are_unique(network, path[1], path[1..])

    // The second site is fed by the third, or is the transformer, so the start can't feed it.
    prove feeds(network, path[1], start)
    serves_more(network, path[1], start)
  }
}

// No wire joins the ends of a longer path.
pub proof fn there_are_no_loops(network: Network, path: [Int]) {
  require is_path(network, path), path.size >= 3
  claim not are_wired(network, path[0], path[path.size - 1])

  last = path.size - 1
  if feeds(network, path[0], path[1]) {
    keeps_descending(network, path, last)
    if feeds(network, path[last], path[0]) { serves_more(network, path[last], path[0]) }
  } else if feeds(network, path[last], path[last - 1]) {
    was_ascending(network, path, last)
    if feeds(network, path[0], path[last]) { serves_more(network, path[0], path[last]) }
  } else {
    // Both ends have their one feeder already, so neither can feed the other.
    prove feeds(network, path[1], path[0]) and feeds(network, path[last - 1], path[last])
  }
}

pub spec fn crosses(path: [Int], a: Int, b: Int) -> Bool {
  any i in 1..path.size {
    (path[i - 1] == a and path[i] == b) or (path[i - 1] == b and path[i] == a)
  }
}

// The loads of all the homes whose paths use a wire.
pub spec fn load_on(network: Network, a: Int, b: Int) -> Int {
  all_ids(network)
    .sum(id => if crosses(route(network, id), a, b) { load_of(network, id) } else { 0 })
}

// A wire's load is within its capacity, and is the one that's stored and shown.
pub proof fn no_wire_is_overloaded(network: Network, from: Int, to: Int) {
  require feeds(network, from, to)
  claim network.sites[to].feed is some(feed) and load_on(network, from, to) <= feed.capacity
  claim load_on(network, from, to) == network.sites[to].served.load

  prove every id in all_ids(network) {
    crosses(route(network, id), from, to) == route(network, id).has(to)
  } by {
    crosses_feed(network, id, from, to)
  }

  stored_load_is_real(network, to)
}

pub spec fn all_ids(network: Network) -> [Int] { range_list(0, network.sites.size) }

pub spec fn load_of(network: Network, id: Int) -> Int {
  if is_site(network, id) and network.sites[id].kind is :home(load) { load } else { 0 }
}

// The sites from one up to its root. A feeder always serves more, which is why this ends.
pub spec fn route(network: Network, id: Int) -> [Int] {
  decreases Int.max_value() - served_count(network, id)
  claim result.size > 0 and result[0] == id

  if not is_site(network, id) { return [id] }
  feed = network.sites[id].feed else return [id]
  if served_count(network, feed.from) <= served_count(network, id) { return [id] }
  [id] + route(network, feed.from)
}

pub spec fn served_count(network: Network, id: Int) -> Int {
  if is_site(network, id) { network.sites[id].served.sites } else { 0 }
}

proof fn serves_itself(network: Network, id: Int) {
  require is_site(network, id)
  claim network.sites[id].served.homes >= own_share(network.sites[id].kind, :homes)
}

proof fn serves_more(network: Network, from: Int, to: Int) {
  require feeds(network, from, to)
  claim is_site(network, from) and served_count(network, from) > served_count(network, to)
  claim network.sites[from].served.homes >= network.sites[to].served.homes

  prove excess_at(network.sites, from, :sites) == 0 and excess_at(network.sites, from, :homes) == 0
}

proof fn route_is_path(network: Network, id: Int) {
  require is_site(network, id)
  claim is_path(network, route(network, id))
  claim every other in route(network, id) {
    served_count(network, other) >= served_count(network, id)
  }

  decreases Int.max_value() - served_count(network, id)

  if network.sites[id].feed is some(feed) {
    serves_more(network, feed.from, id)
    route_is_path(network, feed.from)
  }
}

proof fn supplied_by_root(network: Network, id: Int) {
  require is_site(network, id), network.sites[id].served.homes > 0
  require network.sites[id].feed is not none or served_count(network, id) > 1
  claim route(network, id).last() is some(root)
    and is_site(network, root)
    and network.sites[root].kind == :transformer
  decreases Int.max_value() - served_count(network, id)

  if network.sites[id].feed is some(feed) { supplied_by_root(network, feed.from) }
}

// Each site has one feeder, so a path that has gone away from the root can't turn back.
proof fn keeps_descending(network: Network, path: [Int], i: Int) {
  require is_path(network, path), 1 <= i < path.size, feeds(network, path[0], path[1])
  claim feeds(network, path[i - 1], path[i])
  claim served_count(network, path[i]) < served_count(network, path[0])
  decreases i

  if i > 1 { keeps_descending(network, path, i - 1) }
  serves_more(network, path[i - 1], path[i])
}

proof fn was_ascending(network: Network, path: [Int], i: Int) {
  require is_path(network, path), 1 <= i < path.size, feeds(network, path[i], path[i - 1])
  claim feeds(network, path[1], path[0])
  claim served_count(network, path[0]) < served_count(network, path[i])
  decreases i

  serves_more(network, path[i], path[i - 1])
  if i > 1 { was_ascending(network, path, i - 1) }
}

proof fn crosses_feed(network: Network, id: Int, from: Int, to: Int) {
  require is_site(network, id), feeds(network, from, to)
  claim crosses(route(network, id), from, to) == route(network, id).has(to)
  decreases Int.max_value() - served_count(network, id)

  if network.sites[id].feed is some(feed) {
    serves_more(network, feed.from, id)
    crosses_feed(network, feed.from, from, to)
  }
}

// What site `id` draws through site `via`.
spec fn load_via(network: Network, id: Int, via: Int) -> Int {
  if route(network, id).has(via) { load_of(network, id) } else { 0 }
}

// Whether the route from `id` arrives at `to` from `child`.
spec fn arrives(network: Network, id: Int, child: Int, to: Int) -> Int {
  if feeds(network, to, child) and route(network, id).has(child) { 1 } else { 0 }
}

// A route that passes through a site, and doesn't start there, arrives from just one of its
// children.
proof fn arrives_once(network: Network, id: Int, to: Int) {
  require is_site(network, id)
  claim all_ids(network).sum(child => arrives(network, id, child, to))
    == if id != to and route(network, id).has(to) { 1 } else { 0 }
  decreases Int.max_value() - served_count(network, id)

  if network.sites[id].feed is some(feed) {
    serves_more(network, feed.from, id)
    route_is_path(network, feed.from)
    arrives_once(network, feed.from, to)

    sum_differs_at(
      all_ids(network),
      id,
      child => arrives(network, id, child, to),
      child => arrives(network, feed.from, child, to),
    )
  }
}

spec fn drawn(network: Network, id: Int, child: Int, to: Int) -> Int {
  if feeds(network, to, child) { load_via(network, id, child) } else { 0 }
}

spec fn drawn_by(network: Network, id: Int, to: Int) -> Int {
  if id == to { 0 } else { load_via(network, id, to) }
}

spec fn drawn_through(network: Network, child: Int, to: Int) -> Int {
  if feeds(network, to, child) { network.sites[child].served.load } else { 0 }
}

// Counts the load that reaches a site twice: home by home, and child by child.
proof fn stored_load_is_real(network: Network, to: Int) {
  require is_site(network, to)
  claim all_ids(network).sum(id => load_via(network, id, to)) == network.sites[to].served.load
  decreases served_count(network, to)

  ids = all_ids(network)
  prove every id in ids {
    drawn_by(network, id, to) == ids.sum(child => drawn(network, id, child, to))
  } by {
    arrives_once(network, id, to)
    sum_scaled(
      ids,
      load_of(network, id),
      child => arrives(network, id, child, to),
      child => drawn(network, id, child, to),
    )
  }

  prove every child in ids {
    drawn_through(network, child, to) == ids.sum(id => drawn(network, id, child, to))
  } by {
    if feeds(network, to, child) {
      serves_more(network, to, child)
      stored_load_is_real(network, child)
      sum_same(ids, id => drawn(network, id, child, to), id => load_via(network, id, child))
    } else {
      sum_bounds(ids, id => drawn(network, id, child, to), 0, 0)
    }
  }

  sum_by_rows_or_columns(
    ids,
    ids,
    (id, child) => drawn(network, id, child, to),
    id => drawn_by(network, id, to),
    child => drawn_through(network, child, to),
  )
  sum_differs_at(ids, to, id => load_via(network, id, to), id => drawn_by(network, id, to))
  prove ids.sum(child => drawn_through(network, child, to))
    == network.sites.sum(site => share_for(site, to, :load))
  prove excess_at(network.sites, to, :load) == 0
}
