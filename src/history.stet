// Every commit so far, indexed so that any wire or site can be read as of any version.
part proofs/history_index

import json { Json }
import ./committed {
  capacity_after, changes_wire, changes_site, edited, edited_kind, joins, kind_after, sites_in,
  unchanged_sites_stay, unchanged_wires_stay,
}
import ./graph { Graph }
import ./network { Amount, Kind, SiteId, Wire, wire_between }
import ./revisions {
  Revision, are_numbered, first_after, last_through, listed, revisions_in, revisions_split_at,
}

// The number of commits that a map includes. Version 0 is the empty map.
pub type Version = Size

pub data NewSite { name: Text, kind: Kind }

// What a site that an earlier commit added has become.
pub data SiteEdit { name: Text, kind: Kind }

// A wire with no capacity is removed.
pub data WireEdit { a: Text, b: Text, capacity: Amount? = none }

pub data Commit {
  version: Version,
  crew: Text,
  snapshot: Version,  // The version that the crew planned on.
  sites: List<NewSite> = [],
  changed_sites: List<SiteEdit> = [],
  wires: List<WireEdit> = [],
}

// Empty lists are left out, so a build that can't change sites reads a log until one is changed.
pub Commit is Json {
  is_saved = true
  omits_defaults = true
}

pub data SiteRecord {
  name: Text,
  added_as: Kind,
  added_in: Version,
  neighbors: List<SiteId> = [],  // Every site that it has ever had a wire to.
}

// The versions from `from` up to, but not including, `until`.
pub data Span { from: Int, until: Int }

// The commits don't follow from each other. Only damaged or edited files can cause this.
pub data Inconsistent { version: Version }

pub data NoSuchVersion { wanted: Version, latest: Version }

pub type History {
  pub readonly commits: List<Commit> = [],
  pub readonly sites: List<SiteRecord> = [],
  ids: Map<Text, SiteId> = Map(),
  wire_revisions: Map<Wire, List<Revision<Amount?>>> = Map(),
  site_revisions: Map<Text, List<Revision<Kind>>> = Map(),
}
  // The indexes say just what the commits do.
  claim are_numbered(@commits)
  claim describe(@sites, sites_in(@commits)), index_names(@ids, sites_in(@commits))
  claim every site in @sites { site.added_in <= @commits.size }
  claim every a: Text {
    every b: Text {
      listed(@wire_revisions, wire_named(@ids, a, b)) == wire_revisions_in(@commits, a, b)
    }
  }
  claim know_their_wires(@sites, @wire_revisions)
  claim every name: Text {
    listed(@site_revisions, name) == site_revisions_in(@commits, name)
  }
  claim every name, _ in @site_revisions { @ids.has(name) }

pub fn History.new() -> History { History {} }

pub fn History.latest(self) -> Version { @commits.size }

pub fn History.version_or_latest(self, version: Version?) -> Version {
  wanted = version else return @latest()
  if wanted > @latest() { fail NoSuchVersion { wanted, latest: @latest() } }
  wanted
}

pub spec fn History.id_of(self, name: Str) -> SiteId? { @ids.get(name) }

pub spec fn History.has_site_at(self, name: Str, version: Int) -> Bool {
  @ids.get(name) is some(id) and @sites[id].added_in <= version
}

// The capacity that the commits up to a version gave the wire between two sites.
pub spec fn History.committed_capacity(self, a: Int, b: Int, version: Int) -> Amount? {
  if not (0 <= version <= @commits.size) { return none }
  capacity_after(@commits[..version], (try @sites.get(a)).name, (try @sites.get(b)).name)
}

// The kind that the commits up to a version gave a site. Until it's added, it's as it will be then.
pub spec fn History.committed_kind(self, site: SiteRecord, version: Int) -> Kind {
  if not (0 <= version <= @commits.size) { return site.added_as }
  kind_after(site.added_as, @commits[..version], site.name)
}

// The wires and kinds of one version, among the sites of the newest.
pub spec fn History.graph_at(self, version: Int) -> Graph {
  opaque

  claim result.kinds == @sites.map(site => @committed_kind(site, version))
  claim every a in 0..@sites.size {
    every b in 0..@sites.size { result.capacity(a, b) == @committed_capacity(a, b, version) }
  }

  kinds = @sites.map(site => @committed_kind(site, version))
  Graph.of(kinds, (a, b) => @committed_capacity(a, b, version))
}

pub fn History.id_at(self, name: Str, version: Version) -> SiteId? {
  id = try @ids.get(name)
  if @sites[id].added_in <= version { id } else { none }
}

pub fn History.capacity_at(self, wire: Wire, version: Version) -> Amount? {
  claim if version <= @commits.size { result == @committed_capacity(wire.low, wire.high, version) }

  proof if version <= @commits.size and wire.high < @sites.size {
    (a, b) = (@sites[wire.low].name, @sites[wire.high].name)
    prove listed(@wire_revisions, wire) == wire_revisions_in(@commits, a, b)
    revisions_split_at(@commits, version, commit => of_wire(commit, a, b))
    last_wire_revision_decides(@commits[..version], a, b)
  }

  (try last_through(@wire_revisions.get(wire), version)).value
}

pub fn History.first_wire_change_after(self, a: Str, b: Str, version: Version) -> Version? {
  claim if result is some(first) {
    version < first <= @commits.size and changes_wire(@commits[first - 1], a, b)
  }

  claim every at in version..(result else @commits.size + 1) - 1 {
    not changes_wire(@commits[at], a, b)
  }

  prove listed(@wire_revisions, wire_named(@ids, a, b)) == wire_revisions_in(@commits, a, b)
  proof revisions_split_at(@commits, min(version, @commits.size), commit => of_wire(commit, a, b))
  wire = Wire.between(try @ids.get(a), try @ids.get(b))
  first_after(@wire_revisions.get(wire), version)
}

// Returns each unbroken span of versions that have a wire, oldest first.
pub fn History.lifetimes(self, wire: Wire) -> List<Span> {
  revisions = @wire_revisions.get(wire) else return []
  var spans = List<Span>(), added: Version? = none
  for revision in revisions {
    if revision.value is not none {
      added = added else revision.version
    } else if added.take() is some(from) {
      spans.push(Span { from, until: revision.version })
    }
  }

  if added is some(from) { spans.push(Span { from, until: @latest() + 1 }) }
  spans
}

// Returns each wire that was changed between two versions, with its capacity at `to`.
pub fn History.wires_changed(self, from: Version, to: Version) -> Map<Wire, Amount?> {
  claim every wire, capacity in result {
    wire.high < @sites.size
      and to <= @commits.size
      and capacity == @committed_capacity(wire.low, wire.high, to)
  }

  claim max(from, to) <= @commits.size and every wire: Wire {
    result.has(wire)
      or @committed_capacity(wire.low, wire.high, from)
        == @committed_capacity(wire.low, wire.high, to)
  }

  var changed = Map<Wire, Amount?>()
  between = @commits[min(from, to)..max(from, to)]
  for at, commit in between {
    invariant every wire, capacity in changed {
      wire.high < @sites.size and capacity == @committed_capacity(wire.low, wire.high, to)
    }

    invariant every done in between[..at] { @lists_wires(changed, done.wires) }

    spec before = changed
    for count, edit_made in commit.wires {
      invariant every wire, capacity in changed {
        wire.high < @sites.size and capacity == @committed_capacity(wire.low, wire.high, to)
      }

      invariant @lists_wires(changed, commit.wires[..count]),
        every wire, _ in before { changed.has(wire) }

      wire = Wire.between(@ids[edit_made.a], @ids[edit_made.b])
      changed[wire] = @capacity_at(wire, to)
    }
  }

  prove every wire: Wire {
    changed.has(wire)
      or @committed_capacity(wire.low, wire.high, from)
        == @committed_capacity(wire.low, wire.high, to)
  } by {
    if wire.high < @sites.size {
      (a, b) = (@sites[wire.low].name, @sites[wire.high].name)
      prove every commit in between { not changes_wire(commit, a, b) }
      unchanged_wires_stay(@commits, min(from, to), max(from, to), a, b)
    }
  }

  changed
}

pub fn History.first_site_change_after(self, name: Str, version: Version) -> Version? {
  claim if result is some(first) {
    version < first <= @commits.size and changes_site(@commits[first - 1], name)
  }

  claim every at in version..(result else @commits.size + 1) - 1 {
    not changes_site(@commits[at], name)
  }

  proof revisions_split_at(@commits, min(version, @commits.size), commit => of_site(commit, name))
  first_after(@site_revisions.get(name), version)
}

pub fn History.kind_at(self, id: SiteId, version: Version) -> Kind {
  claim id < @sites.size
  claim if version <= @commits.size { result == @committed_kind(@sites[id], version) }

  site = @sites[id]
  proof if version <= @commits.size {
    revisions_split_at(@commits, version, commit => of_site(commit, site.name))
    last_site_revision_decides(site.added_as, @commits[..version], site.name)
  }

  last_through(@site_revisions.get(site.name), version)?.value else site.added_as
}

// Returns each kind that a site has had from a version on, and when, oldest first.
pub fn History.kinds_since(self, id: SiteId, first: Version) -> List<(Kind, Span)> {
  var kinds = List<(Kind, Span)>(), from = first
  while from <= @latest() {
    until = @first_site_change_after(@sites[id].name, from) else (@latest() + 1)
    kinds.push((@kind_at(id, from), Span { from, until }))
    from = until
  }

  kinds
}

// Returns each site that was changed between two versions, with its kind at `to`.
pub fn History.sites_changed(self, from: Version, to: Version) -> Map<SiteId, Kind> {
  claim max(from, to) <= @commits.size and every id, site in @sites {
    @committed_kind(site, to) == (result.get(id) else @committed_kind(site, from))
  }

  var changed = Map<SiteId, Kind>()
  between = @commits[min(from, to)..max(from, to)]
  for at, commit in between {
    invariant every done in between[..at] { @lists_sites(changed, done.changed_sites) }

    spec before = changed
    for count, edit_made in commit.changed_sites {
      invariant @has_kinds_at(changed, to), every id, _ in before { changed.has(id) }
      invariant @lists_sites(changed, commit.changed_sites[..count])

      id = @ids[edit_made.name]
      changed[id] = @kind_at(id, to)
    }
  }

  prove every id, site in @sites {
    changed.has(id) or @committed_kind(site, from) == @committed_kind(site, to)
  } by {
    if not changed.has(id) {
      unchanged_sites_stay(site.added_as, @commits, min(from, to), max(from, to), site.name)
    }
  }

  changed
}

spec fn History.has_kinds_at(self, kinds: Map<SiteId, Kind>, version: Version) -> Bool {
  every id, kind in kinds {
    id < @sites.size and kind == @committed_kind(@sites[id], version)
  }
}

spec fn History.lists_sites(self, changed: Map<SiteId, Kind>, edits: [SiteEdit]) -> Bool {
  every made in edits { @ids.get(made.name) is some(id) and changed.has(id) }
}

spec fn History.lists_wires(self, changed: Map<Wire, Amount?>, edits: [WireEdit]) -> Bool {
  every made in edits {
    wire_named(@ids, made.a, made.b) is some(wire) and changed.has(wire)
  }
}

// Whether a commit is the next, adds only new names, and only changes or wires sites that there
// are.
pub spec fn History.can_add(self, commit: Commit) -> Bool {
  commit.version == @commits.size + 1
    and commit.snapshot < commit.version
    and fits(sites_in(@commits), commit)
}

pub spec fn fits(earlier: [NewSite], commit: Commit) -> Bool {
  sites = earlier + commit.sites
  (every j in earlier.size..sites.size {
    every i in 0..j { sites[i].name != sites[j].name }
  })
    and (every made in commit.changed_sites {
      any site in earlier { site.name == made.name }
    })
    and every wire in commit.wires {
      wire.a != wire.b
        and (any site in sites { site.name == wire.a })
        and any site in sites { site.name == wire.b }
    }
}

pub fn History.add(edit self, take commit: Commit) {
  claim succeeds == (old self).can_add(commit)
  claim @commits == if succeeds { old @commits + [commit] } else { old @commits }
  claim if fails { @sites == old @sites }

  version = @latest() + 1
  if commit.version != version or commit.snapshot >= version { fail Inconsistent { version } }

  spec earlier = sites_in(@commits)
  known = @sites.size
  wires = give_ids(edit @ids, known, commit, proof_only(earlier)) else {
    @ids.retain((_, id) => id < known)
    prove every name: Text { @ids.get(name) == (old @ids).get(name) }
    fail Inconsistent { version }
  }

  for at, site in commit.sites {
    invariant describe(@sites, earlier + commit.sites[..at]),
      know_their_wires(@sites, @wire_revisions)
    invariant every record in @sites { record.added_in <= version }

    @sites.push(SiteRecord { name: site.name, added_as: site.kind, added_in: version })
  }

  prove every a: Text {
    every b: Text {
      listed(@wire_revisions, wire_named(@ids, a, b))
        == listed(@wire_revisions, wire_named(old @ids, a, b))
    }
  }

  for at, wire in wires {
    invariant describe(@sites, earlier + commit.sites), know_their_wires(@sites, @wire_revisions)
    invariant every record in @sites { record.added_in <= version }
    invariant every a: Text {
      every b: Text {
        listed(@wire_revisions, wire_named(@ids, a, b))
          == wire_revisions_in(@commits, a, b)
            + wire_revisions_by(commit.wires[..at], version, a, b)
      }
    }

    prove every a: Text {
      every b: Text {
        (wire_named(@ids, a, b) == wire) == joins(commit.wires[at], a, b)
      }
    }

    revise_wire(edit @wire_revisions, edit @sites, wire, Revision {
      version,
      value: commit.wires[at].capacity,
    })
  }

  revise_sites(edit @site_revisions, commit.changed_sites, version)
  @commits.push(commit)
  prove @commits[..@commits.size - 1] == old @commits
}

// Numbers a commit's sites on from `known`, and returns its wires, or none if it doesn't fit.
fn give_ids(
  edit ids: Map<Text, SiteId>,
  known: Size,
  commit: Commit,
  earlier: ProofOnly<List<NewSite>>,
) -> List<Wire>? {
  proved require index_names(ids, earlier), known == earlier.size
  claim (result is not none) == fits(earlier, commit)
  claim every name: Text {
    (old ids).get(name) == if ids.get(name) is some(id) and id < known { some(id) } else { none }
  }

  claim if result is some(wires) {
    index_names(ids, earlier + commit.sites)
      and wires.size == commit.wires.size
      and every at, wire in commit.wires { wire_named(ids, wire.a, wire.b) == wires[at] }
  }

  if commit.changed_sites.any(made => not ids.has(made.name)) { return none }
  for at, site in commit.sites {
    invariant index_names(ids, earlier + commit.sites[..at])

    if ids.has(site.name) { return none }
    ids[site.name] = known + at
  }

  var wires = List<Wire>()
  for at, wire in commit.wires {
    invariant wires.size == at

    (a, b) = (try ids.get(wire.a), try ids.get(wire.b))
    if a == b { return none }
    wires.push(Wire.between(a, b))
  }

  wires
}

fn revise_wire(
  edit revisions: Map<Wire, List<Revision<Amount?>>>,
  edit sites: List<SiteRecord>,
  wire: Wire,
  revision: Revision<Amount?>,
) {
  proved require know_their_wires(sites, revisions), wire.high < sites.size
  proved require every site in sites { site.added_in <= revision.version }
  claim know_their_wires(sites, revisions), sites.size == old sites.size
  claim every id, site in sites {
    site == SiteRecord { ..(old sites)[id], neighbors: site.neighbors }
  }

  claim every other: Wire? {
    listed(revisions, other)
      == listed(old revisions, other) + if other == wire { [revision] } else { [] }
  }

  if not revisions.has(wire) {
    sites[wire.low].neighbors.push(wire.high)
    sites[wire.high].neighbors.push(wire.low)
  }

  revisions.get_or_insert(wire, []).push(revision)
}

fn revise_sites(
  edit revisions: Map<Text, List<Revision<Kind>>>,
  edits: [SiteEdit],
  version: Version,
) {
  claim every name: Text {
    listed(revisions, name) == listed(old revisions, name) + site_revisions_by(edits, version, name)
  }

  claim every name, _ in revisions {
    (old revisions).has(name) or any made in edits { made.name == name }
  }

  for at, made in edits {
    invariant every name: Text {
      listed(revisions, name)
        == listed(old revisions, name) + site_revisions_by(edits[..at], version, name)
    }

    revisions.get_or_insert(made.name, []).push(Revision { version, value: made.kind })
  }
}
