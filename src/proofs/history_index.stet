// What a history's indexes have to hold, in terms of its commits alone.
part of history

spec fn describe(records: [SiteRecord], sites: [NewSite]) -> Bool {
  records.size == sites.size and every id, record in records {
    record.name == sites[id].name and record.added_as == sites[id].kind
  }
}

// Each name has the position of its one site.
spec fn index_names(ids: Map<Text, SiteId>, sites: [NewSite]) -> Bool {
  (every name, id in ids { id < sites.size and sites[id].name == name })
    and every id, site in sites { ids.get(site.name) == id }
}

spec fn wire_named(ids: Map<Text, SiteId>, a: Str, b: Str) -> Wire? {
  wire_between(try ids.get(a), try ids.get(b))
}

// Every edit of one wire, oldest first.
spec fn wire_revisions_in(commits: [Commit], a: Str, b: Str) -> [Revision<Amount?>] {
  revisions_in(commits, commit => of_wire(commit, a, b))
}

spec fn of_wire(commit: Commit, a: Str, b: Str) -> [Revision<Amount?>] {
  wire_revisions_by(commit.wires, commit.version, a, b)
}

spec fn wire_revisions_by(
  edits: [WireEdit],
  version: Version,
  a: Str,
  b: Str,
) -> [Revision<Amount?>] {
  claim every revision in result { revision.version == version }
  claim result.is_empty() == every wire in edits { not joins(wire, a, b) }

  last = edits.last() else return []
  earlier = wire_revisions_by(edits[..edits.size - 1], version, a, b)
  if joins(last, a, b) { earlier + [Revision { version, value: last.capacity }] } else { earlier }
}

// Every edit of one site, oldest first.
spec fn site_revisions_in(commits: [Commit], name: Str) -> [Revision<Kind>] {
  revisions_in(commits, commit => of_site(commit, name))
}

spec fn of_site(commit: Commit, name: Str) -> [Revision<Kind>] {
  site_revisions_by(commit.changed_sites, commit.version, name)
}

spec fn site_revisions_by(edits: [SiteEdit], version: Version, name: Str) -> [Revision<Kind>] {
  claim every revision in result { revision.version == version }
  claim result.is_empty() == every made in edits { made.name != name }

  last = edits.last() else return []
  earlier = site_revisions_by(edits[..edits.size - 1], version, name)
  if last.name == name { earlier + [Revision { version, value: last.kind }] } else { earlier }
}

// Each wire that has been edited joins sites that were there by then, and list each other.
spec fn know_their_wires(
  records: [SiteRecord],
  revisions: Map<Wire, List<Revision<Amount?>>>,
) -> Bool {
  every wire, list in revisions {
    wire.high < records.size
      and records[wire.low].neighbors.has(wire.high)
      and records[wire.high].neighbors.has(wire.low)
      and every revision in list {
        revision.version >= max(records[wire.low].added_in, records[wire.high].added_in)
      }
  }
}

proof fn last_wire_revision_decides(commits: [Commit], a: Str, b: Str) {
  claim capacity_after(commits, a, b)
    == if wire_revisions_in(commits, a, b).last() is some(last) { last.value } else { none }
  decreases commits.size

  if commits.last() is some(last) {
    earlier = commits[..commits.size - 1]
    last_wire_revision_decides(earlier, a, b)
    last_wire_edit_decides(capacity_after(earlier, a, b), last.wires, last.version, a, b)
  }
}

proof fn last_wire_edit_decides(
  capacity: Amount?,
  edits: [WireEdit],
  version: Version,
  a: Str,
  b: Str,
) {
  claim edited(capacity, edits, a, b)
    == if wire_revisions_by(edits, version, a, b).last() is some(last) {
      last.value
    } else {
      capacity
    }
}

// No wire is older than its ends.
pub proof fn later_sites_have_no_wires(history: History, version: Int, a: Str, b: Str) {
  require 0 <= version <= history.commits.size
  require not history.has_site_at(a, version) or not history.has_site_at(b, version) or a == b
  claim capacity_after(history.commits[..version], a, b) is none

  prove listed(history.wire_revisions, wire_named(history.ids, a, b))
    == wire_revisions_in(history.commits, a, b)

  revisions_split_at(history.commits, version, commit => of_wire(commit, a, b))
  last_wire_revision_decides(history.commits[..version], a, b)
}

pub proof fn wires_join_neighbors(history: History, version: Int, id: SiteId, other: Str) {
  require 0 <= version <= history.commits.size, id < history.sites.size
  require capacity_after(history.commits[..version], history.sites[id].name, other) is not none
  claim history.id_of(other) is some(neighbor) and history.sites[id].neighbors.has(neighbor)

  name = history.sites[id].name
  prove listed(history.wire_revisions, wire_named(history.ids, name, other))
    == wire_revisions_in(history.commits, name, other)
  revisions_split_at(history.commits, version, commit => of_wire(commit, name, other))
  last_wire_revision_decides(history.commits[..version], name, other)
}

proof fn last_site_revision_decides(added_as: Kind, commits: [Commit], name: Str) {
  claim kind_after(added_as, commits, name)
    == (site_revisions_in(commits, name).last()?.value else added_as)
  decreases commits.size

  if commits.last() is some(last) {
    earlier = commits[..commits.size - 1]
    last_site_revision_decides(added_as, earlier, name)
    last_site_edit_decides(
      kind_after(added_as, earlier, name),
      last.changed_sites,
      last.version,
      name,
    )
  }
}

proof fn last_site_edit_decides(kind: Kind, edits: [SiteEdit], version: Version, name: Str) {
  claim edited_kind(kind, edits, name)
    == (site_revisions_by(edits, version, name).last()?.value else kind)
}

pub proof fn only_known_sites_are_changed(history: History, added_as: Kind, name: Str) {
  require history.id_of(name) is none
  claim every commit in history.commits { not changes_site(commit, name) }
  claim kind_after(added_as, history.commits, name) == added_as

  revisions_split_at(history.commits, 0, commit => of_site(commit, name))
  last_site_revision_decides(added_as, history.commits, name)
}
