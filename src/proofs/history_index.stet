// What a history's indexes have to hold, in terms of its commits alone.
part of history

spec fn are_numbered(commits: [Commit]) -> Bool {
  every at, commit in commits { commit.version == at + 1 }
}

spec fn describe(records: [SiteRecord], sites: [NewSite]) -> Bool {
  records.size == sites.size and every id, record in records {
    record.name == sites[id].name and record.added_as == sites[id].kind
  }
}

// Each name has the position of its one site.
spec fn index_names(ids: Map<Text, SiteId>, sites: [NewSite]) -> Bool {
  (every name, id in ids { id < sites.size and sites[id].name == name })
    and every id, site in sites { ids.get(site.name) == id }
}

spec fn wire_named(ids: Map<Text, SiteId>, a: Str, b: Str) -> Wire? {
  wire_between(try ids.get(a), try ids.get(b))
}

spec fn listed(revisions: Map<Wire, List<Revision>>, wire: Wire?) -> [Revision] {
  if wire is some(known) and revisions.get(known) is some(list) { list } else { [] }
}

// Every edit of one wire, oldest first.
spec fn revisions_in(commits: [Commit], a: Str, b: Str) -> [Revision] {
  last = commits.last() else return []
  revisions_in(commits[..commits.size - 1], a, b) + revisions_by(last.wires, last.version, a, b)
}

spec fn revisions_by(edits: [WireEdit], version: Version, a: Str, b: Str) -> [Revision] {
  claim every revision in result { revision.version == version }
  claim result.is_empty() == every wire in edits { not joins(wire, a, b) }

  last = edits.last() else return []
  earlier = revisions_by(edits[..edits.size - 1], version, a, b)
  if joins(last, a, b) {
    earlier + [Revision { version, capacity: last.capacity }]
  } else {
    earlier
  }
}

spec fn listed_for(revisions: Map<Text, List<SiteRevision>>, name: Str) -> [SiteRevision] {
  if revisions.get(name) is some(list) { list } else { [] }
}

// Every edit of one site, oldest first.
spec fn site_revisions_in(commits: [Commit], name: Str) -> [SiteRevision] {
  last = commits.last() else return []
  earlier = site_revisions_in(commits[..commits.size - 1], name)
  earlier + site_revisions_by(last.changed_sites, last.version, name)
}

spec fn site_revisions_by(edits: [SiteEdit], version: Version, name: Str) -> [SiteRevision] {
  claim every revision in result { revision.version == version }
  claim result.is_empty() == every made in edits { made.name != name }

  last = edits.last() else return []
  earlier = site_revisions_by(edits[..edits.size - 1], version, name)
  if last.name == name { earlier + [SiteRevision { version, kind: last.kind }] } else { earlier }
}

// Each wire that has been edited joins sites that were there by then, and list each other.
spec fn know_their_wires(records: [SiteRecord], revisions: Map<Wire, List<Revision>>) -> Bool {
  every wire, list in revisions {
    wire.high < records.size
      and records[wire.low].neighbors.has(wire.high)
      and records[wire.high].neighbors.has(wire.low)
      and every revision in list {
        revision.version >= max(records[wire.low].added_in, records[wire.high].added_in)
      }
  }
}

// A wire's revisions are in order, so those that a version includes come first.
proof fn revisions_split_at(commits: [Commit], version: Int, a: Str, b: Str) {
  spec all = revisions_in(commits, a, b)
  spec included = revisions_in(commits[..version], a, b)

  require are_numbered(commits), 0 <= version <= commits.size

  claim included.size <= all.size and all[..included.size] == included
  claim every i in 0..all.size { (all[i].version <= version) == (i < included.size) }
  claim (all.size > included.size) == any at in version..commits.size { changes(commits[at], a, b) }
  claim if all.get(included.size) is some(next) {
    next.version <= commits.size
      and changes(commits[next.version - 1], a, b)
      and every at in version..next.version - 1 { not changes(commits[at], a, b) }
  }

  decreases commits.size

  if version < commits.size {
    revisions_split_at(commits[..commits.size - 1], version, a, b)
  } else if version > 0 {
    revisions_split_at(commits[..version - 1], version - 1, a, b)
  }
}

proof fn last_revision_decides(commits: [Commit], a: Str, b: Str) {
  claim capacity_after(commits, a, b)
    == if revisions_in(commits, a, b).last() is some(last) { last.capacity } else { none }
  decreases commits.size

  if commits.last() is some(last) {
    earlier = commits[..commits.size - 1]
    last_revision_decides(earlier, a, b)
    last_edit_decides(capacity_after(earlier, a, b), last.wires, last.version, a, b)
  }
}

proof fn last_edit_decides(capacity: Amount?, edits: [WireEdit], version: Version, a: Str, b: Str) {
  claim edited(capacity, edits, a, b)
    == if revisions_by(edits, version, a, b).last() is some(last) {
      last.capacity
    } else {
      capacity
    }
}

// No wire is older than its ends.
pub proof fn later_sites_have_no_wires(history: History, version: Int, a: Str, b: Str) {
  require 0 <= version <= history.commits.size
  require not history.has_site_at(a, version) or not history.has_site_at(b, version) or a == b
  claim capacity_after(history.commits[..version], a, b) is none

  prove listed(history.revisions, wire_named(history.ids, a, b))
    == revisions_in(history.commits, a, b)

  revisions_split_at(history.commits, version, a, b)
  last_revision_decides(history.commits[..version], a, b)
}

pub proof fn only_known_sites_are_wired(history: History, a: Str, b: Str) {
  claim every commit in history.commits {
    if changes(commit, a, b) {
      history.id_of(a) is not none and history.id_of(b) is not none
    }
  }

  prove listed(history.revisions, wire_named(history.ids, a, b))
    == revisions_in(history.commits, a, b)
}

pub proof fn wires_join_neighbors(history: History, version: Int, id: SiteId, other: Str) {
  require 0 <= version <= history.commits.size, id < history.sites.size
  require capacity_after(history.commits[..version], history.sites[id].name, other) is not none
  claim history.id_of(other) is some(neighbor) and history.sites[id].neighbors.has(neighbor)

  name = history.sites[id].name
  prove listed(history.revisions, wire_named(history.ids, name, other))
    == revisions_in(history.commits, name, other)
  revisions_split_at(history.commits, version, name, other)
  last_revision_decides(history.commits[..version], name, other)
}

// A site's revisions are in order too.
proof fn site_revisions_split_at(commits: [Commit], version: Int, name: Str) {
  spec all = site_revisions_in(commits, name)
  spec included = site_revisions_in(commits[..version], name)

  require are_numbered(commits), 0 <= version <= commits.size

  claim included.size <= all.size and all[..included.size] == included
  claim every i in 0..all.size { (all[i].version <= version) == (i < included.size) }
  claim (all.size > included.size)
    == any at in version..commits.size { changes_site(commits[at], name) }
  claim if all.get(included.size) is some(next) {
    next.version <= commits.size
      and changes_site(commits[next.version - 1], name)
      and every at in version..next.version - 1 { not changes_site(commits[at], name) }
  }

  decreases commits.size

  if version < commits.size {
    site_revisions_split_at(commits[..commits.size - 1], version, name)
  } else if version > 0 {
    site_revisions_split_at(commits[..version - 1], version - 1, name)
  }
}

proof fn last_site_revision_decides(added_as: Kind, commits: [Commit], name: Str) {
  claim kind_after(added_as, commits, name)
    == (site_revisions_in(commits, name).last()?.kind else added_as)
  decreases commits.size

  if commits.last() is some(last) {
    earlier = commits[..commits.size - 1]
    last_site_revision_decides(added_as, earlier, name)
    last_site_edit_decides(
      kind_after(added_as, earlier, name),
      last.changed_sites,
      last.version,
      name,
    )
  }
}

proof fn last_site_edit_decides(kind: Kind, edits: [SiteEdit], version: Version, name: Str) {
  claim edited_kind(kind, edits, name)
    == (site_revisions_by(edits, version, name).last()?.kind else kind)
}

pub proof fn only_known_sites_are_changed(history: History, added_as: Kind, name: Str) {
  require history.id_of(name) is none
  claim every commit in history.commits { not changes_site(commit, name) }
  claim kind_after(added_as, history.commits, name) == added_as

  site_revisions_split_at(history.commits, 0, name)
  last_site_revision_decides(added_as, history.commits, name)
}
