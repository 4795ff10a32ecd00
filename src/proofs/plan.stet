// Why a plan, which uses ids, means the same as its transaction, which uses names.
part of plan

// The new sites have names of their own, and the ids that follow the history's.
spec fn numbers(new_ids: Map<Text, SiteId>, history: History, added: [NewSite]) -> Bool {
  (every name, id in new_ids {
    added.get(id - history.sites.size) is some(site) and site.name == name
  })
    and every at, site in added {
      new_ids.get(site.name) == history.sites.size + at and history.id_of(site.name) is none
    }
}

// Each edit joins two of the sites, and each wire is set as the edits would leave it.
spec fn makes_edits(wires: Map<Wire, Amount?>, edits: [WireEdit], sites: [NewSite]) -> Bool {
  (every made in edits {
    made.a != made.b
      and (any site in sites { site.name == made.a })
      and any site in sites { site.name == made.b }
  })
    and every wire: Wire {
      every before: Amount? {
        wire.high >= sites.size
          or edited(before, edits, sites[wire.low].name, sites[wire.high].name)
            == if wires.get(wire) is some(set) { set } else { before }
      }
    }
}

// Each edit names one of the sites, and each site is set as the edits would leave it.
spec fn makes_site_edits(kinds: Map<SiteId, Kind>, edits: [SiteEdit], sites: [NewSite]) -> Bool {
  (every made in edits {
    any site in sites { site.name == made.name }
  })
    and (every id, _ in kinds { id < sites.size })
    and every id, site in sites {
      every before: Kind {
        edited_kind(before, edits, site.name) == (kinds.get(id) else before)
      }
    }
}

pub spec fn stands_for(change: Change, commit: Commit, history: History) -> Bool {
  fits(sites_in(history.commits), commit)
    and change.new_sites == commit.sites.map(site => site.kind)
    and makes_site_edits(change.changed_sites, commit.changed_sites, sites_in(history.commits))
    and makes_edits(change.wires, commit.wires, sites_in(history.commits) + commit.sites)
}

// Laying a plan over the newest network gives the one that its commit would leave.
pub proof fn leaves_the_same_network(
  change: Change,
  commit: Commit,
  history: History,
  network: Network,
) {
  require stands_for(change, commit, history),
    graph_of(network.sites) == graph_after(history.commits)
  claim change.graph(network) == graph_after(history.commits + [commit])

  commits = history.commits + [commit]
  sites = sites_in(history.commits) + commit.sites
  prove commits[..history.commits.size] == history.commits, sites_in(commits) == sites
  prove every id, site in sites {
    change.graph(network).kinds[id] == kind_after(site.kind, commits, site.name)
  } by {
    if id >= history.sites.size {
      prove history.id_of(site.name) is none
      only_known_sites_are_changed(history, site.kind, site.name)
      other_sites_stay(site.kind, commit.changed_sites, site.name)
    } else {
      prove graph_of(network.sites).kinds[id] == kind_after(site.kind, history.commits, site.name)
    }
  }

  prove every a in 0..sites.size {
    every b in 0..sites.size {
      change.graph(network).capacity(a, b) == graph_after(commits).capacity(a, b)
    }
  } by {
    (low, high) = (sites[min(a, b)].name, sites[max(a, b)].name)
    before = capacity_after(history.commits, low, high)
    prove graph_after(commits).capacity(a, b) == edited(before, commit.wires, low, high)
    if max(a, b) >= history.sites.size or a == b {
      later_sites_have_no_wires(history, history.commits.size, low, high)
    } else {
      prove graph_of(network.sites).capacity(a, b) == before
    }

    if a == b {
      other_wires_stay(before, commit.wires, low, high)
      prove graph_of(network.sites).capacity(a, b) is none
    }
  }

  same_wires_make_the_same_graph(change.graph(network), graph_after(commits))
}

// The set has the ends of the edits that leave a wire there, or else of those that remove one.
spec fn lists_ends(ends: Set<SiteId>, edits: [WireEdit], sites: [NewSite], is_there: Bool) -> Bool {
  every id: SiteId {
    ends.has(id)
      == (id < sites.size and any made in edits {
        (made.capacity is not none) == is_there and touches(made, sites[id].name)
      })
  }
}

spec fn has_seen_neighbor(transaction: Transaction, history: History, site: SiteRecord) -> Bool {
  any neighbor in site.neighbors {
    history.sites.get(neighbor) is some(other)
      and transaction.sees(history, site.name, other.name) is not none
  }
}

proof fn sees_both_ways(transaction: Transaction, history: History, a: Str, b: Str) {
  claim transaction.sees(history, a, b) == transaction.sees(history, b, a)

  if transaction.snapshot <= history.commits.size {
    edits_have_no_direction(
      capacity_after(history.commits[..transaction.snapshot], a, b),
      transaction.edits(),
      a,
      b,
    )
  }
}

// A wire that a crew sees is either its own, or one that the history lists.
proof fn sees_only_new_wires_and_neighbors(transaction: Transaction, history: History, id: SiteId) {
  require transaction.snapshot <= history.commits.size, id < history.sites.size
  claim transaction.sees_a_wire_at(history, history.sites[id].name)
    == (has_seen_neighbor(transaction, history, history.sites[id])
      or any made in transaction.edits() {
        made.capacity is not none and touches(made, history.sites[id].name)
      })

  name = history.sites[id].name
  edits = transaction.edits()
  snapshot = history.commits[..transaction.snapshot]
  if edits.find_where(made => made.capacity is not none and touches(made, name)) is some(at) {
    each_edit_decides(transaction, capacity_after(snapshot, edits[at].a, edits[at].b), at)
  } else {
    prove every other: Text {
      if transaction.sees(history, name, other) is not none {
        has_seen_neighbor(transaction, history, history.sites[id])
      }
    } by {
      some_edit_decides(capacity_after(snapshot, name, other), edits, name, other)
      wires_join_neighbors(history, transaction.snapshot, id, other)
    }
  }
}

pub proof fn fits_just_if_valid(
  plan: Plan,
  survey: Survey,
  combined: Graph,
  transaction: Transaction,
  history: History,
) {
  require every id: SiteId {
    plan.kept_homes.has(id) == transaction.keeps_home(history, id)
  }

  require every home in plan.kept_homes { survey.sites.has(home) }
  require survey.is_sound() == combined.is_valid()
  require if combined.is_valid() {
    every id, site in survey.sites { site.is_wired() == combined.has_wire(id) }
  }

  claim plan.fits(survey)
    == (combined.is_valid() and not transaction.loses_a_kept_home(history, combined))
}
