// What a list of commits means. This is only for claims, and it reads nothing but the commits.
import ./graph { Graph, same_wires_make_the_same_graph }
import ./history { Commit, NewSite, WireEdit }
import ./network { Amount }

// The network that some commits leave. Its sites are numbered in the order that they were added.
pub spec fn graph_after(commits: [Commit]) -> Graph {
  opaque
  spec sites = sites_in(commits)
  claim result.kinds == sites.map(site => site.kind)
  claim every a in 0..sites.size {
    every b in 0..sites.size {
      result.capacity(a, b) == capacity_after(commits, sites[a].name, sites[b].name)
    }
  }

  Graph.of(sites_in(commits).map(site => site.kind), (a, b) => capacity_by_ids(commits, a, b))
}

spec fn capacity_by_ids(commits: [Commit], a: Int, b: Int) -> Amount? {
  sites = sites_in(commits)
  capacity_after(commits, (try sites.get(a)).name, (try sites.get(b)).name)
}

pub spec fn sites_in(commits: [Commit]) -> [NewSite] {
  last = commits.last() else return []
  sites_in(commits[..commits.size - 1]) + last.sites
}

// A wire is as the last edit of it left it.
pub spec fn capacity_after(commits: [Commit], a: Str, b: Str) -> Amount? {
  last = commits.last() else return none
  edited(capacity_after(commits[..commits.size - 1], a, b), last.wires, a, b)
}

pub spec fn edited(capacity: Amount?, edits: [WireEdit], a: Str, b: Str) -> Amount? {
  last = edits.last() else return capacity
  if joins(last, a, b) { last.capacity } else { edited(capacity, edits[..edits.size - 1], a, b) }
}

pub spec fn changes(commit: Commit, a: Str, b: Str) -> Bool {
  any wire in commit.wires { joins(wire, a, b) }
}

pub spec fn joins(wire: WireEdit, a: Str, b: Str) -> Bool {
  (wire.a == a and wire.b == b) or (wire.a == b and wire.b == a)
}

pub spec fn touches(wire: WireEdit, name: Str) -> Bool { wire.a == name or wire.b == name }

// An edited wire has the capacity of one of its edits.
pub proof fn some_edit_decides(capacity: Amount?, edits: [WireEdit], a: Str, b: Str) {
  claim edited(capacity, edits, a, b) == capacity or any wire in edits {
    joins(wire, a, b) and wire.capacity == edited(capacity, edits, a, b)
  }
}

pub proof fn edits_have_no_direction(capacity: Amount?, edits: [WireEdit], a: Str, b: Str) {
  claim edited(capacity, edits, a, b) == edited(capacity, edits, b, a)
}

pub proof fn ends_can_be_swapped(commits: [Commit], a: Str, b: Str) {
  about capacity_after(commits, a, b)
  claim capacity_after(commits, a, b) == capacity_after(commits, b, a)

  decreases commits.size

  if commits.last() is some(last) {
    ends_can_be_swapped(commits[..commits.size - 1], a, b)
    edits_have_no_direction(capacity_after(commits[..commits.size - 1], a, b), last.wires, a, b)
  }
}

pub proof fn other_wires_stay(capacity: Amount?, edits: [WireEdit], a: Str, b: Str) {
  require every wire in edits { not joins(wire, a, b) }
  claim edited(capacity, edits, a, b) == capacity
}

pub proof fn only_edit_decides(capacity: Amount?, edits: [WireEdit], at: Int) {
  require 0 <= at < edits.size
  require every i in at + 1..edits.size { not joins(edits[i], edits[at].a, edits[at].b) }
  claim edited(capacity, edits, edits[at].a, edits[at].b) == edits[at].capacity
  decreases edits.size

  if at < edits.size - 1 { only_edit_decides(capacity, edits[..edits.size - 1], at) }
}

pub proof fn unchanged_wires_stay(commits: [Commit], from: Int, to: Int, a: Str, b: Str) {
  require 0 <= from <= to <= commits.size, every at in from..to { not changes(commits[at], a, b) }
  claim capacity_after(commits[..from], a, b) == capacity_after(commits[..to], a, b)
  decreases to

  if from < to {
    unchanged_wires_stay(commits, from, to - 1, a, b)
    other_wires_stay(capacity_after(commits[..to - 1], a, b), commits[to - 1].wires, a, b)
    prove commits[..to][..to - 1] == commits[..to - 1]
  }
}

pub proof fn sites_stay(commits: [Commit], version: Int) {
  require 0 <= version <= commits.size
  claim sites_in(commits[..version]).is_prefix_of(sites_in(commits))
  decreases commits.size

  if version < commits.size {
    sites_stay(commits[..commits.size - 1], version)
    prove commits[..commits.size - 1][..version] == commits[..version]
  }
}

pub proof fn an_empty_commit_changes_nothing(commits: [Commit], commit: Commit) {
  require commit.sites.is_empty(), commit.wires.is_empty()
  claim graph_after(commits + [commit]) == graph_after(commits)

  prove (commits + [commit])[..commits.size] == commits

  same_wires_make_the_same_graph(graph_after(commits + [commit]), graph_after(commits))
}

pub proof fn a_lost_wire_was_removed(commits: [Commit], commit: Commit, id: Int) {
  require 0 <= id < sites_in(commits).size
  require graph_after(commits).has_wire(id), not graph_after(commits + [commit]).has_wire(id)
  claim any wire in commit.wires {
    wire.capacity is none and touches(wire, sites_in(commits)[id].name)
  }

  sites = sites_in(commits)
  unfold graph_after(commits).has_wire(id)
  unfold graph_after(commits + [commit]).has_wire(id)
  prove (commits + [commit])[..commits.size] == commits
  if range_list(0, sites.size).find_where(other => graph_after(commits).are_wired(id, other))
      is some(other) {
    (a, b) = (sites[id].name, sites[other].name)
    prove not graph_after(commits + [commit]).are_wired(id, other)
    some_edit_decides(capacity_after(commits, a, b), commit.wires, a, b)
  }
}
