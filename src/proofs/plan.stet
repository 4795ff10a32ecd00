// Why a plan, which uses ids, means the same as its transaction, which uses names.
part of plan

// The new sites have names of their own, and the ids that follow the history's.
spec fn numbers(new_ids: Map<Text, SiteId>, history: History, added: [NewSite]) -> Bool {
  (every name, id in new_ids {
    added.get(id - history.sites.size) is some(site) and site.name == name
  })
    and every at, site in added {
      new_ids.get(site.name) == history.sites.size + at and history.id_of(site.name) is none
    }
}

// Each edit joins two of the sites, and each wire is set as the edits would leave it.
spec fn makes_edits(wires: Map<Wire, Amount?>, edits: [WireEdit], sites: [NewSite]) -> Bool {
  (every made in edits {
    made.a != made.b
      and (any site in sites { site.name == made.a })
      and any site in sites { site.name == made.b }
  })
    and every wire: Wire {
      every before: Amount? {
        wire.high >= sites.size
          or edited(before, edits, sites[wire.low].name, sites[wire.high].name)
            == if wires.get(wire) is some(set) { set } else { before }
      }
    }
}

// Each edit names one of the sites, and each site is set as the edits would leave it.
spec fn makes_site_edits(kinds: Map<SiteId, Kind>, edits: [SiteEdit], sites: [NewSite]) -> Bool {
  (every made in edits {
    any site in sites { site.name == made.name }
  })
    and (every id, _ in kinds { id < sites.size })
    and every id, site in sites {
      every before: Kind {
        edited_kind(before, edits, site.name) == (kinds.get(id) else before)
      }
    }
}

// Of the history's sites, the set has just those at which an edit removes a wire.
spec fn lists_removals(ids: Set<SiteId>, history: History, edits: [WireEdit]) -> Bool {
  every id, site in history.sites { ids.has(id) == is_at_an_edit(edits, site.name, false) }
}

pub spec fn stands_for(change: Change, commit: Commit, history: History) -> Bool {
  fits(sites_in(history.commits), commit)
    and change.new_sites == commit.sites.map(site => site.kind)
    and makes_site_edits(change.changed_sites, commit.changed_sites, sites_in(history.commits))
    and makes_edits(change.wires, commit.wires, sites_in(history.commits) + commit.sites)
}

// Laying a plan over the newest network gives the one that its commit would leave.
pub proof fn leaves_the_same_network(
  change: Change,
  commit: Commit,
  history: History,
  network: Network,
) {
  require stands_for(change, commit, history),
    graph_of(network.sites) == graph_after(history.commits)
  claim change.graph(network) == graph_after(history.commits + [commit])

  commits = history.commits + [commit]
  sites = sites_in(history.commits) + commit.sites
  prove commits[..history.commits.size] == history.commits, sites_in(commits) == sites
  prove every id, site in sites {
    change.graph(network).kinds[id] == kind_after(site.kind, commits, site.name)
  } by {
    if id >= history.sites.size {
      prove history.id_of(site.name) is none
      only_known_sites_are_changed(history, site.kind, site.name)
      other_sites_stay(site.kind, commit.changed_sites, site.name)
    } else {
      prove graph_of(network.sites).kinds[id] == kind_after(site.kind, history.commits, site.name)
    }
  }

  prove every a in 0..sites.size {
    every b in 0..sites.size {
      change.graph(network).capacity(a, b) == graph_after(commits).capacity(a, b)
    }
  } by {
    (low, high) = (sites[min(a, b)].name, sites[max(a, b)].name)
    before = capacity_after(history.commits, low, high)
    prove graph_after(commits).capacity(a, b) == edited(before, commit.wires, low, high)
    if max(a, b) >= history.sites.size or a == b {
      later_sites_have_no_wires(history, history.commits.size, low, high)
    } else {
      prove graph_of(network.sites).capacity(a, b) == before
    }

    if a == b {
      other_wires_stay(before, commit.wires, low, high)
      prove graph_of(network.sites).capacity(a, b) is none
    }
  }

  same_wires_make_the_same_graph(change.graph(network), graph_after(commits))
}

pub proof fn fits_just_if_valid(
  plan: Plan,
  survey: Survey,
  combined: Graph,
  transaction: Transaction,
  history: History,
) {
  require every id: SiteId {
    plan.kept_homes.has(id) == transaction.keeps_home(history, id)
  }

  require every home in plan.kept_homes { survey.sites.has(home) }
  require survey.is_sound() == combined.is_valid()
  require if combined.is_valid() {
    every id, site in survey.sites { site.is_wired() == combined.has_wire(id) }
  }

  claim plan.fits(survey)
    == (combined.is_valid() and not transaction.loses_a_kept_home(history, combined))
}
