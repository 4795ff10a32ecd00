// What the spec means by a valid network. This is only for claims, and it knows nothing of feeders,
// totals or surveys: it speaks of undirected wires, paths and the loads of homes.
import ./network { Amount, Kind }

// Any sites and wires, valid or not. `capacities[a][b]` is none if there's no such wire.
pub spec type Graph { pub readonly kinds: List<Kind>, capacities: List<List<Amount?>> }
  claim @capacities.size == @kinds.size
  claim every row in @capacities { row.size == @kinds.size }
  claim every a in 0..@kinds.size {
    every b in 0..@kinds.size { @capacities[a][b] == @capacities[b][a] }
  }

// A list of sites of any length, so that a claim can speak of every path.
pub spec data Walk { sites: List<Int> }

pub spec fn Graph.is_valid(self) -> Bool {
  opaque
  @has_no_loop()
    and @has_no_second_supply()
    and @strands_nobody()
    and @has_no_overload()
    and @keeps_its_ratings()
    and @wires_no_retired_site()
}

// No wire joins the ends of a longer path.
pub spec fn Graph.has_no_loop(self) -> Bool {
  every walk: Walk { not @is_loop(walk.sites) }
}

// No site has a second path, to the same transformer or another. So none joins two transformers.
pub spec fn Graph.has_no_second_supply(self) -> Bool {
  every one: Walk {
    every other: Walk {
      if @is_supply_path(one.sites)
          and @is_supply_path(other.sites)
          and one.sites[0] == other.sites[0] {
        one.sites == other.sites
      }
    }
  }
}

// A home that has a wire has a path to a transformer.
pub spec fn Graph.strands_nobody(self) -> Bool {
  every id in @ids() {
    if @is_home(id) and @has_wire(id) { @is_supplied(id) }
  }
}

pub spec fn Graph.has_no_overload(self) -> Bool {
  every a in @ids() {
    every b in @ids() {
      if @capacity(a, b) is some(capacity) { @load_on(a, b) <= capacity }
    }
  }
}

pub spec fn Graph.keeps_its_ratings(self) -> Bool {
  every id in @ids() {
    if @kinds[id] is :transformer(some(rating)) { @supply_of(id) <= rating }
  }
}

pub spec fn Graph.wires_no_retired_site(self) -> Bool {
  every id in @ids() {
    if @kinds[id] is :retired { not @has_wire(id) }
  }
}

// The loads of all the homes that have a path to a transformer.
pub spec fn Graph.supply_of(self, transformer: Int) -> Int {
  @ids().sum(id => if @draws_from(id, transformer) { @load_of(id) } else { 0 })
}

pub spec fn Graph.draws_from(self, id: Int, transformer: Int) -> Bool {
  opaque
  any walk: Walk {
    @is_supply_path(walk.sites) and walk.sites[0] == id and walk.sites.last() == transformer
  }
}

// The loads of all the homes whose paths use a wire.
pub spec fn Graph.load_on(self, a: Int, b: Int) -> Int {
  @ids().sum(id => if @draws_through(id, a, b) { @load_of(id) } else { 0 })
}

pub spec fn Graph.draws_through(self, id: Int, a: Int, b: Int) -> Bool {
  opaque
  any walk: Walk {
    @is_supply_path(walk.sites) and walk.sites[0] == id and crosses(walk.sites, a, b)
  }
}

pub spec fn crosses(path: [Int], a: Int, b: Int) -> Bool {
  any i in 1..path.size {
    (path[i - 1] == a and path[i] == b) or (path[i - 1] == b and path[i] == a)
  }
}

pub spec fn Graph.is_supplied(self, id: Int) -> Bool {
  any walk: Walk { @is_supply_path(walk.sites) and walk.sites[0] == id }
}

pub spec fn Graph.is_supply_path(self, path: [Int]) -> Bool {
  @is_path(path) and @is_transformer(path[path.size - 1])
}

pub spec fn Graph.is_loop(self, path: [Int]) -> Bool {
  @is_path(path) and path.size >= 3 and @are_wired(path[0], path[path.size - 1])
}

// A walk along wires that visits no site twice.
pub spec fn Graph.is_path(self, path: [Int]) -> Bool {
  path.size > 0
    and (every id in path { @is_site(id) })
    and (every i in 1..path.size { @are_wired(path[i - 1], path[i]) })
    and every j in 0..path.size {
      every i in 0..j { path[i] != path[j] }
    }
}

pub spec fn Graph.ids(self) -> [Int] { range_list(0, @kinds.size) }

pub spec fn Graph.is_site(self, id: Int) -> Bool { 0 <= id < @kinds.size }

pub spec fn Graph.is_transformer(self, id: Int) -> Bool { @kinds.get(id) is some(:transformer(_)) }

pub spec fn Graph.is_home(self, id: Int) -> Bool { @kinds.get(id) is some(:home(_)) }

pub spec fn Graph.load_of(self, id: Int) -> Int {
  if @kinds.get(id) is some(:home(load)) { load } else { 0 }
}

pub spec fn Graph.has_wire(self, id: Int) -> Bool {
  opaque

  any other in 0..@kinds.size { @are_wired(id, other) }
}

pub spec fn Graph.are_wired(self, a: Int, b: Int) -> Bool { @capacity(a, b) is not none }

pub spec fn Graph.capacity(self, a: Int, b: Int) -> Amount? {
  opaque

  claim if result is not none { @is_site(a) and @is_site(b) }

  if @is_site(a) and @is_site(b) { @capacities[a][b] } else { none }
}

// `capacity` is only asked about each pair of sites in one order.
pub spec fn Graph.of(kinds: [Kind], capacity: fn(Int, Int) -> Amount?) -> Graph {
  opaque

  claim result.kinds == kinds
  claim every a in 0..kinds.size {
    every b in 0..kinds.size { result.capacity(a, b) == capacity(min(a, b), max(a, b)) }
  }

  ids = range_list(0, kinds.size)
  Graph { kinds, capacities: ids.map(a => ids.map(b => capacity(min(a, b), max(a, b)))) }
}

pub proof fn wires_have_no_direction(graph: Graph, a: Int, b: Int) {
  about graph.capacity(a, b)
  claim graph.capacity(a, b) == graph.capacity(b, a)
}

pub proof fn same_wires_make_the_same_graph(one: Graph, other: Graph) {
  require one.kinds == other.kinds
  require every a in 0..one.kinds.size {
    every b in 0..one.kinds.size { one.capacity(a, b) == other.capacity(a, b) }
  }

  claim one == other
}
