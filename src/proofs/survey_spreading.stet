// Why the trees that a survey grows have every wire, unless the network has a loop.
part of survey

// When a site was reached, or -1 if it hasn't been.
spec fn rank(sites: Map<SiteId, Site>, id: Int) -> Int {
  if 0 <= id <= 1 << 56 { sites.position(id) else -1 } else { -1 }
}

spec fn feeder_of(sites: Map<SiteId, Site>, id: Int) -> SiteId? { sites.get(id)?.feed?.from }

// Each feed is a real wire, from a site that was reached earlier.
spec fn are_trees(sites: Map<SiteId, Site>, graph: Graph) -> Bool {
  every id, site in sites {
    graph.kinds.get(id) == site.kind and match site.feed {
      some(feed) => 0 <= rank(sites, feed.from) < rank(sites, id)
        and graph.capacity(feed.from, id) == feed.capacity
        and site.kind is not :transformer(_)
      none => true
    }
  }
}

spec fn keep_their_totals(sites: Map<SiteId, Site>, affected: Map<SiteId, Loose>) -> Bool {
  every id, site in sites { affected.get(id)?.site.served == site.served }
}

spec fn is_branch(sites: Map<SiteId, Site>, a: Int, b: Int) -> Bool {
  feeder_of(sites, a) == b or feeder_of(sites, b) == a
}

// Every wire from one of the first `count` sites to an affected one is in a tree.
spec fn are_explored(
  sites: Map<SiteId, Site>,
  affected: Map<SiteId, Loose>,
  graph: Graph,
  count: Int,
) -> Bool {
  every a: SiteId {
    every b: SiteId {
      if 0 <= rank(sites, a) < count and affected.has(b) and graph.are_wired(a, b) {
        is_branch(sites, a, b)
      } else {
        true
      }
    }
  }
}

// The sites that were reached after the one at `start` are all in its tree.
spec fn is_one_tree_from(sites: Map<SiteId, Site>, start: Int) -> Bool {
  every id, site in sites {
    if rank(sites, id) > start {
      site.feed is some(feed) and rank(sites, feed.from) >= start
    } else {
      true
    }
  }
}

// Only the first `count` sites feed any others.
spec fn are_fed_by_first(sites: Map<SiteId, Site>, count: Int) -> Bool {
  every _, site in sites {
    if site.feed is some(feed) { rank(sites, feed.from) < count } else { true }
  }
}

spec fn only_gained_branches(sites: Map<SiteId, Site>, before: Map<SiteId, Site>) -> Bool {
  sites.size >= before.size and every id: SiteId {
    if before.has(id) {
      sites.get(id) == before.get(id) and rank(sites, id) == rank(before, id)
    } else {
      not sites.has(id) or feeder_of(sites, id) is not none
    }
  }
}

spec fn are_linked_up(affected: Map<SiteId, Loose>, graph: Graph) -> Bool {
  links_are_real(affected, graph)
    and links_are_complete(affected, graph)
    and every id, loose in affected {
      graph.kinds.get(id) == loose.site.kind and loose.site.feed is none
    }
}

spec fn has_every_transformer(sites: Map<SiteId, Site>, affected: Map<SiteId, Loose>) -> Bool {
  every id, loose in affected { loose.site.kind is not :transformer(_) or sites.has(id) }
}

// What's known once the links of the first `count` sites have been followed.
spec fn Survey.has_spread(self, affected: Map<SiteId, Loose>, graph: Graph, count: Int) -> Bool {
  are_trees(@sites, graph)
    and keep_their_totals(@sites, affected)
    and if @closing_wire is none {
      are_explored(@sites, affected, graph, count)
    } else {
      not graph.is_valid()
    }
}

// A wire that joins two sites of one tree, and isn't one of its branches, closes a loop. This
// extends the path from whichever end was reached later, until the ends meet.
proof fn closes_a_loop(sites: Map<SiteId, Site>, graph: Graph, start: Int, path: [Int]) {
  require are_trees(sites, graph), is_one_tree_from(sites, start), start >= 0
  require graph.is_path(path), path.size >= 2
  require rank(sites, path[0]) >= start, rank(sites, path[path.size - 1]) >= start
  require path.size > 2 or not is_branch(sites, path[0], path[1])
  require every i in 1..path.size - 1 {
    rank(sites, path[i]) > max(rank(sites, path[0]), rank(sites, path[path.size - 1]))
  }

  claim not graph.is_valid()
  decreases rank(sites, path[0]) + rank(sites, path[path.size - 1])

  first = path[0]
  last = path[path.size - 1]
  if is_branch(sites, first, last) {
    // The ends have met, so the path itself is the loop.
    prove graph.is_loop(Walk { sites: path }.sites)
  } else if rank(sites, first) < rank(sites, last) {
    if feeder_of(sites, last) is some(feeder) {
      closes_a_loop(sites, graph, start, path + [Int(feeder)])
    }
  } else if feeder_of(sites, first) is some(feeder) {
    closes_a_loop(sites, graph, start, [Int(feeder)] + path)
  }
}

// A path from a transformer into another's tree gives it a second supply. This extends the path to
// that tree's root.
proof fn ties_transformers(sites: Map<SiteId, Site>, graph: Graph, root: SiteId, path: [Int]) {
  require are_trees(sites, graph), sites.has(root), is_one_tree_from(sites, rank(sites, root))
  require graph.is_path(path), path.size >= 2
  require graph.is_transformer(root), graph.is_transformer(path[0]), rank(sites, path[0]) < 0
  require rank(sites, path[path.size - 1]) >= rank(sites, root)
  require every i in 1..path.size - 1 { rank(sites, path[i]) > rank(sites, path[path.size - 1]) }
  claim not graph.is_valid()
  decreases rank(sites, path[path.size - 1])

  last = path[path.size - 1]
  if last == root {
    // The first transformer has this path, and also the one that's just itself.
    prove graph.is_supply_path(Walk { sites: path }.sites)
    prove graph.is_supply_path(Walk { sites: [path[0]] }.sites)
  } else if feeder_of(sites, last) is some(feeder) {
    ties_transformers(sites, graph, root, path + [Int(feeder)])
  }
}
