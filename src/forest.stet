// Proves that the rules which can be seen at single sites are just the spec's rules for a network.
import ./graph { Graph, Walk, crosses }
import ./network { Amount, Measure, Site, excess_at, keeps_rules, own_share, share_for }

// Sites whose totals add up. Unlike a `Network`, it may have stranded homes and overloads.
pub spec type Forest { pub readonly sites: List<Site> }
  claim is_forest(@sites)

pub spec fn is_forest(sites: [Site]) -> Bool {
  (every site in sites { is_well_formed(site, sites.size) }) and every id in 0..sites.size {
    every measure: Measure { excess_at(sites, id, measure) == 0 }
  }
}

pub spec fn is_well_formed(site: Site, count: Int) -> Bool {
  site.served.sites >= 1
    and site.served.homes >= 0
    and site.served.load >= 0
    and if site.feed is some(feed) {
      feed.from < count and site.kind is not :transformer(_)
    } else {
      true
    }
}

pub spec fn Forest.of(sites: [Site]) -> Forest {
  require is_forest(sites)

  Forest { sites }
}

pub spec fn Forest.graph(self) -> Graph {
  opaque

  claim result == graph_of(@sites)
  claim result.kinds.size == @sites.size
  claim every id in 0..@sites.size { result.kinds[id] == @sites[id].kind }

  graph_of(@sites)
}

pub spec fn Forest.ids(self) -> [Int] { range_list(0, @sites.size) }

// The wires that some sites' feeds stand for.
pub spec fn graph_of(sites: [Site]) -> Graph {
  opaque

  claim result.kinds == sites.map(site => site.kind)
  claim every a in 0..sites.size {
    every b in 0..sites.size { result.capacity(a, b) == capacity_in(sites, a, b) }
  }

  Graph.of(sites.map(site => site.kind), (a, b) => capacity_in(sites, a, b))
}

pub spec fn capacity_in(sites: [Site], a: Int, b: Int) -> Amount? {
  feed_capacity(sites, max(a, b), min(a, b)) else feed_capacity(sites, min(a, b), max(a, b))
}

pub spec fn feed_capacity(sites: [Site], from: Int, to: Int) -> Amount? {
  if sites.get(to)?.feed is some(feed) and feed.from == from { feed.capacity } else { none }
}

pub proof fn valid_just_if_each_site_is_sound(forest: Forest) {
  claim forest.graph().is_valid()
    == every site in forest.sites { keeps_rules(site, forest.sites.size) }

  graph = forest.graph()
  prove graph.has_no_loop() by {
    prove every walk: Walk { not graph.is_loop(walk.sites) } by {
      there_are_no_loops(forest, walk.sites)
    }
  }

  prove graph.has_no_second_supply() by {
    prove every walk: Walk {
      if graph.is_supply_path(walk.sites) { walk.sites == route(forest, walk.sites[0]) }
    } by {
      supply_paths_are_unique(forest, walk.sites)
    }
  }

  strands_nobody_just_if_no_root_does(forest)
  if has_no_dead_homes(forest) { has_no_overload_just_if_no_feed_does(forest) }
  keeps_its_ratings_just_if_each_site_does(forest)
}

spec fn is_site(forest: Forest, id: Int) -> Bool { 0 <= id < forest.sites.size }

spec fn feeds(forest: Forest, from: Int, to: Int) -> Bool {
  is_site(forest, to) and forest.sites[to].feed is some(feed) and feed.from == from
}

pub proof fn wires_are_feeds(forest: Forest, a: Int, b: Int) {
  about forest.graph().capacity(a, b)
  claim forest.graph().capacity(a, b) == capacity_in(forest.sites, a, b)
  claim forest.graph().are_wired(a, b) == (feeds(forest, a, b) or feeds(forest, b, a))
}

pub proof fn feeds_go_one_way(forest: Forest, from: Int, to: Int) {
  require feed_capacity(forest.sites, from, to) is not none
  claim feed_capacity(forest.sites, to, from) is none

  serves_more(forest, from, to)
  if feeds(forest, to, from) { serves_more(forest, to, from) }
}

spec fn is_live_or_empty(site: Site) -> Bool {
  site.feed is not none
    or site.kind is :transformer(_)
    or site.served.homes == 0
    or site.served.sites == 1
}

spec fn has_no_dead_homes(forest: Forest) -> Bool {
  every site in forest.sites { is_live_or_empty(site) }
}

proof fn strands_nobody_just_if_no_root_does(forest: Forest) {
  claim forest.graph().strands_nobody() == has_no_dead_homes(forest)

  graph = forest.graph()
  if has_no_dead_homes(forest) {
    prove every id in graph.ids() {
      if graph.is_home(id) and graph.has_wire(id) { graph.is_supplied(id) }
    } by {
      connected_homes_are_supplied(forest, id)
    }
  } else if forest.sites.find_where(site => not is_live_or_empty(site)) is some(root) {
    some_home_is_stranded(forest, root)
  }
}

proof fn has_no_overload_just_if_no_feed_does(forest: Forest) {
  require has_no_dead_homes(forest)
  claim forest.graph().has_no_overload() == every site in forest.sites {
    if site.feed is some(feed) { site.served.load <= feed.capacity } else { true }
  }

  graph = forest.graph()
  prove every to in forest.ids() {
    if forest.sites[to].feed is some(feed) {
      graph.is_site(feed.from)
        and graph.capacity(feed.from, to) == feed.capacity
        and graph.capacity(to, feed.from) == feed.capacity
        and graph.load_on(feed.from, to) == forest.sites[to].served.load
        and graph.load_on(to, feed.from) == forest.sites[to].served.load
    }
  } by {
    if forest.sites[to].feed is some(feed) { feed_carries_its_total(forest, feed.from, to) }
  }
}

proof fn keeps_its_ratings_just_if_each_site_does(forest: Forest) {
  claim forest.graph().keeps_its_ratings() == every site in forest.sites {
    if site.kind is :transformer(some(rating)) { site.served.load <= rating } else { true }
  }

  prove every id in forest.ids() {
    if forest.graph().is_transformer(id) {
      forest.graph().supply_of(id) == forest.sites[id].served.load
    }
  } by {
    transformer_supplies_its_total(forest, id)
  }
}

// A site has a wire if it has a feed, or serves more than itself.
pub proof fn wired_just_if_not_alone(forest: Forest, id: Int) {
  require 0 <= id < forest.sites.size
  claim forest.graph().has_wire(id)
    == (forest.sites[id].feed is not none or forest.sites[id].served.sites > 1)

  prove excess_at(forest.sites, id, :sites) == 0

  if forest.sites[id].feed is some(feed) {
    prove forest.graph().are_wired(id, feed.from)
  } else if forest.sites.find_where(site => share_for(site, id, :sites) > 0) is some(child) {
    prove forest.graph().are_wired(id, child)
  }
}

proof fn connected_homes_are_supplied(forest: Forest, home: Int) {
  require has_no_dead_homes(forest), forest.graph().is_home(home), forest.graph().has_wire(home)
  claim forest.graph().is_supply_path(route(forest, home)) and forest.graph().is_supplied(home)

  route_is_path(forest, home)
  serves_itself(forest, home)
  wired_just_if_not_alone(forest, home)
  supplied_by_root(forest, home)
}

// Goes down from a site that has no supply, until it meets one of the homes that it serves.
proof fn some_home_is_stranded(forest: Forest, id: Int) {
  require is_site(forest, id), forest.sites[id].served.homes > 0
  require forest.sites[id].feed is not none or served_count(forest, id) > 1
  require route(forest, id).last() is some(root) and not forest.graph().is_transformer(root)
  claim not forest.graph().strands_nobody()
  decreases served_count(forest, id)

  graph = forest.graph()
  if graph.is_home(id) {
    wired_just_if_not_alone(forest, id)
    prove every walk: Walk {
      not (graph.is_supply_path(walk.sites) and walk.sites[0] == id)
    } by {
      supply_paths_are_unique(forest, walk.sites)
    }

    prove graph.ids()[id] == id and not graph.is_supplied(id)
  } else if forest.sites.find_where(site => share_for(site, id, :homes) > 0) is some(child) {
    serves_more(forest, id, child)
    some_home_is_stranded(forest, child)
  }
}

proof fn supply_paths_are_unique(forest: Forest, path: [Int]) {
  require forest.graph().is_supply_path(path)
  claim path == route(forest, path[0])
  decreases path.size

  if path.size > 1 {
    supply_paths_are_unique(forest, path[1..])

    // The second site is fed by the third, or is the transformer, so the start can't feed it.
    prove feeds(forest, path[1], path[0])
    serves_more(forest, path[1], path[0])
  }
}

proof fn there_are_no_loops(forest: Forest, path: [Int]) {
  require forest.graph().is_path(path), path.size >= 3
  claim not forest.graph().are_wired(path[0], path[path.size - 1])

  last = path.size - 1
  if feeds(forest, path[0], path[1]) {
    keeps_descending(forest, path, last)
    if feeds(forest, path[last], path[0]) { serves_more(forest, path[last], path[0]) }
  } else if feeds(forest, path[last], path[last - 1]) {
    was_ascending(forest, path, last)
    if feeds(forest, path[0], path[last]) { serves_more(forest, path[0], path[last]) }
  } else {
    // Both ends have their one feeder already, so neither can feed the other.
    prove feeds(forest, path[1], path[0]) and feeds(forest, path[last - 1], path[last])
  }
}

// A wire's load is the total that's stored at the site which it feeds.
pub proof fn feed_carries_its_total(forest: Forest, from: Int, to: Int) {
  require has_no_dead_homes(forest), feeds(forest, from, to)
  claim forest.graph().is_site(from)
  claim forest.sites[to].feed is some(feed) and forest.graph().capacity(from, to) == feed.capacity
  claim forest.graph().load_on(from, to) == forest.sites[to].served.load
  claim forest.graph().load_on(to, from) == forest.sites[to].served.load

  graph = forest.graph()
  serves_more(forest, from, to)
  if feeds(forest, to, from) { serves_more(forest, to, from) }
  prove every id in forest.ids() {
    if graph.is_home(id) {
      graph.draws_through(id, from, to) == route(forest, id).has(to)
        and graph.draws_through(id, to, from) == route(forest, id).has(to)
    }
  } by {
    crosses_feed(forest, id, from, to)
    draws_along_its_route(forest, id, from, to)
  }

  stored_load_is_real(forest, to)
}

// What a transformer supplies is the total that's stored at it.
pub proof fn transformer_supplies_its_total(forest: Forest, root: Int) {
  require forest.graph().is_transformer(root)
  claim forest.graph().supply_of(root) == forest.sites[root].served.load

  prove every id in forest.ids() {
    forest.graph().draws_from(id, root) == route(forest, id).has(root)
  } by {
    draws_from_its_root(forest, id, root)
  }

  stored_load_is_real(forest, root)
}

proof fn draws_from_its_root(forest: Forest, id: Int, root: Int) {
  require is_site(forest, id), forest.graph().is_transformer(root)
  claim forest.graph().draws_from(id, root) == route(forest, id).has(root)

  graph = forest.graph()
  if route(forest, id).has(root) {
    route_is_path(forest, id)
    stops_at_a_root(forest, id, root)
  } else {
    prove every walk: Walk {
      if graph.is_supply_path(walk.sites) { walk.sites == route(forest, walk.sites[0]) }
    } by {
      supply_paths_are_unique(forest, walk.sites)
    }
  }
}

proof fn stops_at_a_root(forest: Forest, id: Int, root: Int) {
  require is_site(forest, id), is_site(forest, root), forest.sites[root].feed is none
  claim if route(forest, id).has(root) { route(forest, id).last() == root }
  decreases Int.max_value() - served_count(forest, id)

  if forest.sites[id].feed is some(feed) {
    serves_more(forest, feed.from, id)
    stops_at_a_root(forest, feed.from, root)
  }
}

proof fn draws_along_its_route(forest: Forest, home: Int, a: Int, b: Int) {
  require has_no_dead_homes(forest), forest.graph().is_home(home)
  claim forest.graph().draws_through(home, a, b) == crosses(route(forest, home), a, b)

  graph = forest.graph()
  if crosses(route(forest, home), a, b) {
    wired_just_if_not_alone(forest, home)
    connected_homes_are_supplied(forest, home)
  } else {
    prove every walk: Walk {
      if graph.is_supply_path(walk.sites) { walk.sites == route(forest, walk.sites[0]) }
    } by {
      supply_paths_are_unique(forest, walk.sites)
    }
  }
}

// The sites from one up to its root. A feeder always serves more, which is why this ends.
spec fn route(forest: Forest, id: Int) -> [Int] {
  decreases Int.max_value() - served_count(forest, id)
  claim result.size > 0 and result[0] == id

  if not is_site(forest, id) { return [id] }
  feed = forest.sites[id].feed else return [id]
  if served_count(forest, feed.from) <= served_count(forest, id) { return [id] }
  [id] + route(forest, feed.from)
}

spec fn served_count(forest: Forest, id: Int) -> Int {
  if is_site(forest, id) { forest.sites[id].served.sites } else { 0 }
}

proof fn serves_itself(forest: Forest, id: Int) {
  require is_site(forest, id)
  claim forest.sites[id].served.homes >= own_share(forest.sites[id].kind, :homes)
}

proof fn serves_more(forest: Forest, from: Int, to: Int) {
  require feeds(forest, from, to)
  claim is_site(forest, from) and served_count(forest, from) > served_count(forest, to)
  claim forest.sites[from].served.homes >= forest.sites[to].served.homes

  prove excess_at(forest.sites, from, :sites) == 0 and excess_at(forest.sites, from, :homes) == 0
}

proof fn route_is_path(forest: Forest, id: Int) {
  require is_site(forest, id)
  claim forest.graph().is_path(route(forest, id))
  claim every other in route(forest, id) { served_count(forest, other) >= served_count(forest, id) }

  decreases Int.max_value() - served_count(forest, id)

  if forest.sites[id].feed is some(feed) { route_is_path(forest, feed.from) }
}

proof fn supplied_by_root(forest: Forest, id: Int) {
  require has_no_dead_homes(forest)
  require is_site(forest, id), forest.sites[id].served.homes > 0
  require forest.sites[id].feed is not none or served_count(forest, id) > 1
  claim route(forest, id).last() is some(root)
    and is_site(forest, root)
    and forest.sites[root].kind is :transformer(_)
  decreases Int.max_value() - served_count(forest, id)

  if forest.sites[id].feed is some(feed) { supplied_by_root(forest, feed.from) }
}

// Each site has one feeder, so a path that has gone away from the root can't turn back.
proof fn keeps_descending(forest: Forest, path: [Int], i: Int) {
  require forest.graph().is_path(path), 1 <= i < path.size, feeds(forest, path[0], path[1])
  claim feeds(forest, path[i - 1], path[i])
  claim served_count(forest, path[i]) < served_count(forest, path[0])
  decreases i

  if i > 1 { keeps_descending(forest, path, i - 1) }
  serves_more(forest, path[i - 1], path[i])
}

proof fn was_ascending(forest: Forest, path: [Int], i: Int) {
  require forest.graph().is_path(path), 1 <= i < path.size, feeds(forest, path[i], path[i - 1])
  claim feeds(forest, path[1], path[0])
  claim served_count(forest, path[0]) < served_count(forest, path[i])
  decreases i

  serves_more(forest, path[i], path[i - 1])
  if i > 1 { was_ascending(forest, path, i - 1) }
}

proof fn crosses_feed(forest: Forest, id: Int, from: Int, to: Int) {
  require is_site(forest, id), feeds(forest, from, to)
  claim crosses(route(forest, id), from, to) == route(forest, id).has(to)
  decreases Int.max_value() - served_count(forest, id)

  if forest.sites[id].feed is some(feed) {
    serves_more(forest, feed.from, id)
    crosses_feed(forest, feed.from, from, to)
  }
}

// What site `id` draws through site `via`.
spec fn load_via(forest: Forest, id: Int, via: Int) -> Int {
  if route(forest, id).has(via) { forest.graph().load_of(id) } else { 0 }
}

// Whether the route from `id` arrives at `to` from `child`.
spec fn arrives(forest: Forest, id: Int, child: Int, to: Int) -> Int {
  if feeds(forest, to, child) and route(forest, id).has(child) { 1 } else { 0 }
}

// A route that passes through a site, and doesn't start there, arrives from just one of its
// children.
proof fn arrives_once(forest: Forest, id: Int, to: Int) {
  require is_site(forest, id)
  claim forest.ids().sum(child => arrives(forest, id, child, to))
    == if id != to and route(forest, id).has(to) { 1 } else { 0 }
  decreases Int.max_value() - served_count(forest, id)

  if forest.sites[id].feed is some(feed) {
    route_is_path(forest, feed.from)
    arrives_once(forest, feed.from, to)

    sum_differs_at(
      forest.ids(),
      id,
      child => arrives(forest, id, child, to),
      child => arrives(forest, feed.from, child, to),
    )
  }
}

spec fn drawn(forest: Forest, id: Int, child: Int, to: Int) -> Int {
  if feeds(forest, to, child) { load_via(forest, id, child) } else { 0 }
}

spec fn drawn_by(forest: Forest, id: Int, to: Int) -> Int {
  if id == to { 0 } else { load_via(forest, id, to) }
}

spec fn drawn_through(forest: Forest, child: Int, to: Int) -> Int {
  if feeds(forest, to, child) { forest.sites[child].served.load } else { 0 }
}

// Counts the load that reaches a site twice: home by home, and child by child.
proof fn stored_load_is_real(forest: Forest, to: Int) {
  require is_site(forest, to)
  claim forest.ids().sum(id => load_via(forest, id, to)) == forest.sites[to].served.load
  decreases served_count(forest, to)

  ids = forest.ids()
  prove every id in ids {
    drawn_by(forest, id, to) == ids.sum(child => drawn(forest, id, child, to))
  } by {
    arrives_once(forest, id, to)
    sum_scaled(
      ids,
      forest.graph().load_of(id),
      child => arrives(forest, id, child, to),
      child => drawn(forest, id, child, to),
    )
  }

  prove every child in ids {
    drawn_through(forest, child, to) == ids.sum(id => drawn(forest, id, child, to))
  } by {
    if feeds(forest, to, child) {
      serves_more(forest, to, child)
      stored_load_is_real(forest, child)
    } else {
      sum_bounds(ids, id => drawn(forest, id, child, to), 0, 0)
    }
  }

  sum_by_rows_or_columns(
    ids,
    ids,
    (id, child) => drawn(forest, id, child, to),
    id => drawn_by(forest, id, to),
    child => drawn_through(forest, child, to),
  )
  sum_differs_at(ids, to, id => load_via(forest, id, to), id => drawn_by(forest, id, to))
  prove ids.sum(child => drawn_through(forest, child, to))
    == forest.sites.sum(site => share_for(site, to, :load))
  prove excess_at(forest.sites, to, :load) == 0
}
