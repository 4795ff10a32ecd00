// What a history's indexes have to hold, in terms of its commits alone.
part of history

spec fn are_numbered(commits: [Commit]) -> Bool {
  every at, commit in commits { commit.version == at + 1 }
}

spec fn describe(records: [SiteRecord], sites: [NewSite]) -> Bool {
  records.size == sites.size and every id, record in records {
    record.name == sites[id].name and record.kind == sites[id].kind
  }
}

// Each name has the position of its one site.
spec fn index_names(ids: Map<Text, SiteId>, sites: [NewSite]) -> Bool {
  (every name, id in ids { id < sites.size and sites[id].name == name })
    and every id, site in sites { ids.get(site.name) == id }
}

spec fn wire_named(ids: Map<Text, SiteId>, a: Str, b: Str) -> Wire? {
  wire_between(try ids.get(a), try ids.get(b))
}

spec fn listed(revisions: Map<Wire, List<Revision>>, wire: Wire?) -> [Revision] {
  if wire is some(known) and revisions.get(known) is some(list) { list } else { [] }
}

// Every edit of one wire, oldest first.
spec fn revisions_in(commits: [Commit], a: Str, b: Str) -> [Revision] {
  last = commits.last() else return []
  revisions_in(commits[..commits.size - 1], a, b) + revisions_by(last.wires, last.version, a, b)
}

spec fn revisions_by(edits: [WireEdit], version: Version, a: Str, b: Str) -> [Revision] {
  claim every revision in result { revision.version == version }
  claim result.is_empty() == every wire in edits { not joins(wire, a, b) }

  last = edits.last() else return []
  earlier = revisions_by(edits[..edits.size - 1], version, a, b)
  if joins(last, a, b) {
    earlier + [Revision { version, capacity: last.capacity }]
  } else {
    earlier
  }
}

// Each wire that has been edited joins sites that were there by then, and list each other.
spec fn know_their_wires(records: [SiteRecord], revisions: Map<Wire, List<Revision>>) -> Bool {
  every wire, list in revisions {
    wire.high < records.size
      and records[wire.low].neighbors.has(wire.high)
      and records[wire.high].neighbors.has(wire.low)
      and every revision in list {
        revision.version >= max(records[wire.low].added_in, records[wire.high].added_in)
      }
  }
}
