// Why a survey of the affected paths gives the right verdict on the whole network.
part of survey

spec fn have_same_shape(sites: Map<SiteId, Site>, before: Map<SiteId, Site>) -> Bool {
  sites.keys() == before.keys() and every id, site in sites {
    before.get(id) is some(was) and site.kind == was.kind and site.feed == was.feed
  }
}

spec fn share_in(sites: Map<SiteId, Site>, from: Int, id: Int, measure: Measure) -> Int {
  if sites.get(from) is some(site) { share_for(site, id, measure) } else { 0 }
}

// Each site's totals have gained those of the sites in `added` that it feeds.
spec fn have_gained(sites: Map<SiteId, Site>, before: Map<SiteId, Site>, added: [SiteId]) -> Bool {
  every id, site in sites {
    every measure: Measure {
      before.get(id) is some(was)
        and total(site.served, measure)
          == total(was.served, measure) + added.sum(from => share_in(sites, from, id, measure))
    }
  }
}

proof fn one_more_is_added(
  sites: Map<SiteId, Site>,
  before: Map<SiteId, Site>,
  first: Map<SiteId, Site>,
  next: SiteId,
  added: [SiteId],
) {
  require have_gained(before, first, added)
  require sites.get(next) == before.get(next),
    every from in added { sites.get(from) == before.get(from) }
  require every id, site in sites {
    every measure: Measure {
      before.get(id) is some(was)
        and total(site.served, measure)
          == total(was.served, measure) + share_in(before, next, id, measure)
    }
  }

  claim have_gained(sites, first, [next] + added)

  prove every id: SiteId {
    every measure: Measure {
      ([next] + added).sum(from => share_in(sites, from, id, measure))
        == share_in(before, next, id, measure)
          + added.sum(from => share_in(before, from, id, measure))
    }
  } by {
    sum_same(
      added,
      from => share_in(sites, from, id, measure),
      from => share_in(before, from, id, measure),
    )
  }
}

spec fn count_themselves(sites: Map<SiteId, Site>) -> Bool {
  every _, site in sites {
    site.served.sites >= 1 and site.served.homes >= 0 and site.served.load >= 0
  }
}

// The sites that a survey grew into trees, and what was known of them when they were cut loose.
spec fn are_regrown(
  grown: Map<SiteId, Site>,
  affected: Map<SiteId, Loose>,
  forest: Forest,
) -> Bool {
  are_loose(affected, forest)
    and include_their_feeders(affected, forest)
    and have_lost(affected, forest, affected.keys())
    and keep_their_totals(grown, affected)
    and every id, _ in affected { grown.has(id) }
}

// Adding up over a Map's keys is like adding up over every id, if the other ids add nothing.
proof fn sum_over_keys(keys: [SiteId], count: Int, term: fn(Int) -> Int) {
  require count >= 0, every key in keys { key < count }
  require every j in 0..keys.size {
    every i in 0..j { keys[i] != keys[j] }
  }

  claim keys.sum(key => term(key))
    == range_list(0, count).sum(id => if is_among(keys, id) { term(id) } else { 0 })
  decreases keys.size

  if keys.last() is some(last) {
    rest = keys[..keys.size - 1]
    sum_over_keys(rest, count, term)
    sum_differs_at(
      range_list(0, count),
      last,
      id => if is_among(keys, id) { term(id) } else { 0 },
      id => if is_among(rest, id) { term(id) } else { 0 },
    )
  }
}

spec fn is_among(keys: [SiteId], id: Int) -> Bool {
  any key in keys { key == id }
}

// What a site serves by way of the sites that aren't affected.
spec fn untouched_share(
  forest: Forest,
  affected: Map<SiteId, Loose>,
  id: Int,
  measure: Measure,
) -> Int {
  claim result >= 0

  forest.ids().sum(from => if affected.has(from) { 0 } else { share_at(forest, from, id, measure) })
}

proof fn loose_sites_serve_the_rest(
  forest: Forest,
  affected: Map<SiteId, Loose>,
  id: SiteId,
  measure: Measure,
) {
  require are_loose(affected, forest),
    have_lost(affected, forest, affected.keys()),
    affected.has(id)
  claim total(affected[id].site.served, measure)
    == own_share(affected[id].site.kind, measure) + untouched_share(forest, affected, id, measure)

  sum_over_keys(affected.keys(), forest.sites.size, from => share_at(forest, from, id, measure))
  prove excess_at(forest.sites, id, measure) == 0
  prove forest.ids().sum(from => share_at(forest, from, id, measure))
    == forest.sites.sum(site => share_for(site, id, measure))
  prove every from in forest.ids() { is_among(affected.keys(), from) == affected.has(from) }
}

proof fn grown_sites_count_themselves(
  grown: Map<SiteId, Site>,
  affected: Map<SiteId, Loose>,
  forest: Forest,
) {
  require are_regrown(grown, affected, forest)
  claim count_themselves(grown)

  prove every id, site in grown {
    site.served.sites >= 1 and site.served.homes >= 0 and site.served.load >= 0
  } by {
    loose_sites_serve_the_rest(forest, affected, id, :sites)
    loose_sites_serve_the_rest(forest, affected, id, :homes)
    loose_sites_serve_the_rest(forest, affected, id, :load)
  }
}

// The surveyed sites are the affected ones, with their kinds, and feeders among themselves.
spec fn stand_in_for(
  sites: Map<SiteId, Site>,
  affected: Map<SiteId, Loose>,
  forest: Forest,
) -> Bool {
  (every id: SiteId { sites.has(id) == affected.has(id) })
    and include_their_feeders(affected, forest)
    and every id, site in sites {
      id < forest.sites.size
        and affected.get(id)?.site.kind == site.kind
        and if site.feed is some(feed) { sites.has(feed.from) } else { true }
    }
}

proof fn totals_add_up(
  sites: Map<SiteId, Site>,
  grown: Map<SiteId, Site>,
  affected: Map<SiteId, Loose>,
  forest: Forest,
  id: SiteId,
  measure: Measure,
) {
  require are_regrown(grown, affected, forest), stand_in_for(sites, affected, forest)
  require have_gained(sites, grown, sites.keys()), id < forest.sites.size
  claim excess_at(patched(forest.sites, sites), id, measure) == 0

  ids = forest.ids()
  whole = patched(forest.sites, sites)
  prove whole.sum(site => share_for(site, id, measure))
    == ids.sum(from => share_for(whole[from], id, measure))
  if sites.has(id) {
    loose_sites_serve_the_rest(forest, affected, id, measure)
    sum_over_keys(sites.keys(), ids.size, from => share_in(sites, from, id, measure))
    prove every from in ids { is_among(sites.keys(), from) == sites.has(from) }
    prove ids.sum(from => share_for(whole[from], id, measure))
      == untouched_share(forest, affected, id, measure)
        + sites.keys().sum(from => share_in(sites, from, id, measure))
  } else {
    prove excess_at(forest.sites, id, measure) == 0
    sum_same(
      ids,
      from => share_for(whole[from], id, measure),
      from => share_for(forest.sites[from], id, measure),
    )
    prove ids.sum(from => share_for(forest.sites[from], id, measure))
      == forest.sites.sum(site => share_for(site, id, measure))
  }
}

proof fn patch_has_the_changed_wires(
  sites: Map<SiteId, Site>,
  affected: Map<SiteId, Loose>,
  network: Network,
  change: Change,
) {
  spec forest = starting_point(network, change)
  spec graph = change.graph(network)

  require stand_in_for(sites, affected, forest), include_the_change(affected, change)
  require are_trees(sites, graph), are_explored(sites, affected, graph, sites.size)

  claim graph_of(patched(forest.sites, sites)) == graph

  whole = patched(forest.sites, sites)
  prove every a in 0..whole.size {
    every b in 0..whole.size { capacity_in(whole, a, b) == graph.capacity(a, b) }
  } by {
    if sites.has(a) and sites.has(b) {
      prove graph.are_wired(a, b) == is_branch(sites, a, b)
    } else {
      prove feed_capacity(whole, a, b) == feed_capacity(network.sites, a, b)
      prove feed_capacity(whole, b, a) == feed_capacity(network.sites, b, a)
    }
  }

  same_wires_make_the_same_graph(graph_of(whole), graph)
}

// The sites that weren't surveyed were sound before, so only the surveyed ones can be at fault.
proof fn the_patch_decides(sites: Map<SiteId, Site>, network: Network, change: Change) {
  spec whole = patched(starting_point(network, change).sites, sites)

  require is_forest(whole), graph_of(whole) == change.graph(network)
  require every id, _ in sites { id < whole.size }

  claim change.graph(network).is_valid() == every _, site in sites { not is_at_fault(site) }
  claim every id, site in sites { site.is_wired() == change.graph(network).has_wire(id) }

  valid_just_if_each_site_is_sound(Forest.of(whole))
  prove every id, site in sites { whole[id] == site }
  prove every id, site in sites { site.is_wired() == change.graph(network).has_wire(id) } by {
    wired_just_if_not_alone(Forest.of(whole), id)
  }
}
