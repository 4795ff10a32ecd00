// What a list of commits means. This is only for claims, and it reads nothing but the commits.
part proofs/committed

import ./graph { Graph, same_wires_make_the_same_graph }
import ./history { Commit, NewSite, SiteEdit, WireEdit }
import ./network { Amount, Kind }

// The network that some commits leave. Its sites are numbered in the order that they were added.
pub spec fn graph_after(commits: [Commit]) -> Graph {
  opaque
  spec sites = sites_in(commits)
  claim result.kinds == sites.map(site => kind_after(site.kind, commits, site.name))
  claim every a in 0..sites.size {
    every b in 0..sites.size {
      result.capacity(a, b) == capacity_after(commits, sites[a].name, sites[b].name)
    }
  }

  kinds = sites_in(commits).map(site => kind_after(site.kind, commits, site.name))
  Graph.of(kinds, (a, b) => capacity_by_ids(commits, a, b))
}

spec fn capacity_by_ids(commits: [Commit], a: Int, b: Int) -> Amount? {
  sites = sites_in(commits)
  capacity_after(commits, (try sites.get(a)).name, (try sites.get(b)).name)
}

pub spec fn sites_in(commits: [Commit]) -> [NewSite] {
  last = commits.last() else return []
  sites_in(commits[..commits.size - 1]) + last.sites
}

// A site is as the last edit of it left it, or else as it was added.
pub spec fn kind_after(added_as: Kind, commits: [Commit], name: Str) -> Kind {
  last = commits.last() else return added_as
  edited_kind(kind_after(added_as, commits[..commits.size - 1], name), last.changed_sites, name)
}

pub spec fn edited_kind(kind: Kind, edits: [SiteEdit], name: Str) -> Kind {
  last = edits.last() else return kind
  if last.name == name { last.kind } else { edited_kind(kind, edits[..edits.size - 1], name) }
}

pub spec fn changes_site(commit: Commit, name: Str) -> Bool {
  any made in commit.changed_sites { made.name == name }
}

// A wire is as the last edit of it left it.
pub spec fn capacity_after(commits: [Commit], a: Str, b: Str) -> Amount? {
  last = commits.last() else return none
  edited(capacity_after(commits[..commits.size - 1], a, b), last.wires, a, b)
}

pub spec fn edited(capacity: Amount?, edits: [WireEdit], a: Str, b: Str) -> Amount? {
  last = edits.last() else return capacity
  if joins(last, a, b) { last.capacity } else { edited(capacity, edits[..edits.size - 1], a, b) }
}

pub spec fn changes_wire(commit: Commit, a: Str, b: Str) -> Bool {
  any wire in commit.wires { joins(wire, a, b) }
}

pub spec fn joins(wire: WireEdit, a: Str, b: Str) -> Bool {
  (wire.a == a and wire.b == b) or (wire.a == b and wire.b == a)
}

pub spec fn touches(wire: WireEdit, name: Str) -> Bool { wire.a == name or wire.b == name }
