// What's known of the affected sites, once they've been gathered and cut loose.
part of survey

// The network before the change, with the change's new sites unwired.
spec fn starting_point(network: Network, change: Change) -> Forest {
  opaque

  claim result.sites.size == network.sites.size + change.new_sites.size
  claim every id in 0..network.sites.size { result.sites[id] == network.sites[id] }
  claim every id in network.sites.size..result.sites.size {
    result.sites[id] == Site.unwired(change.new_sites[id - network.sites.size])
  }

  added = change.new_sites.map(kind => Site.unwired(kind))
  sites = network.sites + added
  prove every id in 0..sites.size {
    every measure: Measure { excess_at(sites, id, measure) == 0 }
  } by {
    sum_bounds(added, site => share_for(site, id, measure), 0, 0)
    if id >= network.sites.size {
      sum_bounds(network.sites, site => share_for(site, id, measure), 0, 0)
    } else {
      prove excess_at(network.sites, id, measure) == 0
    }
  }

  Forest.of(sites)
}

// Each affected site is one of the forest's, without its feed.
spec fn are_loose(affected: Map<SiteId, Loose>, forest: Forest) -> Bool {
  every id, loose in affected { id < forest.sites.size and loose.site.feed is none }
}

spec fn have_their_kinds(affected: Map<SiteId, Loose>, graph: Graph) -> Bool {
  every id, loose in affected { graph.kinds.get(id) == loose.site.kind }
}

// What a site serves apart from itself, which a change of its kind leaves alone.
spec fn beyond(site: Site, measure: Measure) -> Int {
  total(site.served, measure) - own_share(site.kind, measure)
}

spec fn are_untouched(affected: Map<SiteId, Loose>, forest: Forest) -> Bool {
  every id, loose in affected {
    id < forest.sites.size and loose.links.is_empty() and every measure: Measure {
      beyond(loose.site, measure) == beyond(forest.sites[id], measure)
    }
  }
}

spec fn include_their_feeders(affected: Map<SiteId, Loose>, forest: Forest) -> Bool {
  every id, _ in affected {
    if forest.sites.get(id)?.feed is some(feed) { affected.has(feed.from) } else { true }
  }
}

spec fn include_the_change(affected: Map<SiteId, Loose>, change: Change) -> Bool {
  (every wire, _ in change.wires { affected.has(wire.low) and affected.has(wire.high) })
    and every id, _ in change.changed_sites { affected.has(id) }
}

spec fn are_gathered(affected: Map<SiteId, Loose>, forest: Forest) -> Bool {
  are_loose(affected, forest)
    and are_untouched(affected, forest)
    and include_their_feeders(affected, forest)
}

spec fn share_at(forest: Forest, from: Int, id: Int, measure: Measure) -> Int {
  if forest.sites.get(from) is some(site) { share_for(site, id, measure) } else { 0 }
}

// Each site's totals have lost those of the sites in `cut` that it fed.
spec fn have_lost(affected: Map<SiteId, Loose>, forest: Forest, cut: [SiteId]) -> Bool {
  every id, loose in affected {
    every measure: Measure {
      id < forest.sites.size
        and beyond(loose.site, measure)
          == beyond(forest.sites[id], measure)
            - cut.sum(from => share_at(forest, from, id, measure))
    }
  }
}

spec fn have_no_links(affected: Map<SiteId, Loose>) -> Bool {
  every _, loose in affected { loose.links.is_empty() }
}

spec fn have_same_sites(one: Map<SiteId, Loose>, other: Map<SiteId, Loose>) -> Bool {
  one.keys() == other.keys() and every id: SiteId { one.get(id)?.site == other.get(id)?.site }
}

spec fn links_of(affected: Map<SiteId, Loose>, id: Int) -> [Link] {
  if affected.get(id) is some(loose) { loose.links } else { [] }
}

spec fn is_linked(affected: Map<SiteId, Loose>, a: Int, b: Int) -> Bool {
  opaque
  any link in links_of(affected, a) { link.to == b }
}

// Each link is a wire between two affected sites, and none is listed twice.
spec fn links_are_real(affected: Map<SiteId, Loose>, graph: Graph) -> Bool {
  opaque
  every id, loose in affected {
    (every link in loose.links {
      link.to != id and affected.has(link.to) and graph.capacity(id, link.to) == link.capacity
    })
      and every j in 0..loose.links.size {
        every i in 0..j { loose.links[i].to != loose.links[j].to }
      }
  }
}

// Each wire between two affected sites is a link.
spec fn links_are_complete(affected: Map<SiteId, Loose>, graph: Graph) -> Bool {
  every a: SiteId {
    every b: SiteId {
      if affected.has(a) and affected.has(b) and graph.are_wired(a, b) {
        is_linked(affected, a, b)
      } else {
        true
      }
    }
  }
}

// Whether a site is among `ids`, and is fed by a wire that the change leaves alone.
spec fn is_kept_feed(
  network: Network,
  change: Change,
  ids: [SiteId],
  from: SiteId,
  to: SiteId,
) -> Bool {
  ids.has(to)
    and feed_capacity(network.sites, from, to) is not none
    and not change.touches(from, to)
}
