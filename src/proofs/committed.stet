// Facts about commits and their edits, for other modules' proofs.
part of committed

// An edited wire has the capacity of one of its edits.
pub proof fn some_edit_decides(capacity: Amount?, edits: [WireEdit], a: Str, b: Str) {
  claim edited(capacity, edits, a, b) == capacity or any wire in edits {
    joins(wire, a, b) and wire.capacity == edited(capacity, edits, a, b)
  }
}

pub proof fn edits_have_no_direction(capacity: Amount?, edits: [WireEdit], a: Str, b: Str) {
  claim edited(capacity, edits, a, b) == edited(capacity, edits, b, a)
}

pub proof fn ends_can_be_swapped(commits: [Commit], a: Str, b: Str) {
  about capacity_after(commits, a, b)
  claim capacity_after(commits, a, b) == capacity_after(commits, b, a)

  decreases commits.size

  if commits.last() is some(last) {
    ends_can_be_swapped(commits[..commits.size - 1], a, b)
    edits_have_no_direction(capacity_after(commits[..commits.size - 1], a, b), last.wires, a, b)
  }
}

pub proof fn other_wires_stay(capacity: Amount?, edits: [WireEdit], a: Str, b: Str) {
  require every wire in edits { not joins(wire, a, b) }
  claim edited(capacity, edits, a, b) == capacity
}

pub proof fn unchanged_wires_stay(commits: [Commit], from: Int, to: Int, a: Str, b: Str) {
  require 0 <= from <= to <= commits.size,
    every at in from..to { not changes_wire(commits[at], a, b) }
  claim capacity_after(commits[..from], a, b) == capacity_after(commits[..to], a, b)
  decreases to

  if from < to { unchanged_wires_stay(commits, from, to - 1, a, b) }
}

pub proof fn sites_stay(commits: [Commit], version: Int) {
  require 0 <= version <= commits.size
  claim sites_in(commits[..version]).is_prefix_of(sites_in(commits))
  decreases commits.size

  if version < commits.size { sites_stay(commits[..commits.size - 1], version) }
}

pub proof fn an_empty_commit_changes_nothing(commits: [Commit], commit: Commit) {
  require commit.sites.is_empty(), commit.changed_sites.is_empty(), commit.wires.is_empty()
  claim graph_after(commits + [commit]) == graph_after(commits)

  prove (commits + [commit])[..commits.size] == commits

  same_wires_make_the_same_graph(graph_after(commits + [commit]), graph_after(commits))
}

pub proof fn a_lost_wire_was_removed(commits: [Commit], commit: Commit, id: Int) {
  require 0 <= id < sites_in(commits).size
  require graph_after(commits).has_wire(id), not graph_after(commits + [commit]).has_wire(id)
  claim any wire in commit.wires {
    wire.capacity is none and touches(wire, sites_in(commits)[id].name)
  }

  sites = sites_in(commits)
  if range_list(0, sites.size).find_where(other => graph_after(commits).are_wired(id, other))
      is some(other) {
    (a, b) = (sites[id].name, sites[other].name)
    some_edit_decides(capacity_after(commits, a, b), commit.wires, a, b)
  }
}

pub proof fn other_sites_stay(kind: Kind, edits: [SiteEdit], name: Str) {
  require every made in edits { made.name != name }
  claim edited_kind(kind, edits, name) == kind
}

pub proof fn unchanged_sites_stay(
  added_as: Kind,
  commits: [Commit],
  from: Int,
  to: Int,
  name: Str,
) {
  require 0 <= from <= to <= commits.size,
    every at in from..to { not changes_site(commits[at], name) }
  claim kind_after(added_as, commits[..from], name) == kind_after(added_as, commits[..to], name)
  decreases to

  if from < to { unchanged_sites_stay(added_as, commits, from, to - 1, name) }
}
