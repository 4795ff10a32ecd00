// Every commit so far, indexed so that any wire or site can be read as of any version.
import json { Json }
import ./network { Amount, Kind, SiteId, Wire }

// The number of commits that a map includes. Version 0 is the empty map.
pub type Version = Size

pub data NewSite { name: Text, kind: Kind }

// A wire with no capacity is removed.
pub data WireEdit { a: Text, b: Text, capacity: Amount? = none }

pub data Commit {
  version: Version,
  crew: Text,
  snapshot: Version,  // The version that the crew planned on.
  sites: List<NewSite> = [],
  wires: List<WireEdit> = [],
}

pub Commit is Json { is_saved = true }

pub data SiteRecord {
  name: Text,
  kind: Kind,
  added_in: Version,
  neighbors: List<SiteId> = [],  // Every site that it has ever had a wire to.
}

data Revision { version: Version, capacity: Amount? }

// The commits don't follow from each other. Only damaged or edited files can cause this.
pub data Inconsistent { version: Version }

pub data NoSuchVersion { wanted: Version, latest: Version }

pub type History {
  pub readonly commits: List<Commit> = [],
  pub readonly sites: List<SiteRecord> = [],
  ids: Map<Text, SiteId> = Map(),
  revisions: Map<Wire, List<Revision>> = Map(),  // Oldest first.
}

pub fn History.new() -> History { History {} }

pub fn History.latest(self) -> Version { @commits.size }

pub fn History.version_or_latest(self, version: Version?) -> Version {
  wanted = version else return @latest()
  if wanted > @latest() { fail NoSuchVersion { wanted, latest: @latest() } }
  wanted
}

pub fn History.id_at(self, name: Str, version: Version) -> SiteId? {
  id = try @ids.get(name)
  if @sites[id].added_in <= version { id } else { none }
}

fn History.revisions_of(self, wire: Wire) -> [Revision] {
  if @revisions.get(wire) is some(revisions) { revisions } else { [] }
}

// How many of a wire's revisions a version includes.
fn count_through(revisions: [Revision], version: Version) -> Size {
  revisions.partition_point(revision => revision.version <= version)
}

pub fn History.capacity_at(self, wire: Wire, version: Version) -> Amount? {
  revisions = @revisions_of(wire)
  (try revisions.get(count_through(revisions, version) - 1)).capacity
}

pub fn History.first_change_after(self, wire: Wire, version: Version) -> Version? {
  revisions = @revisions_of(wire)
  revisions.get(count_through(revisions, version))?.version
}

// Returns each wire that was changed between two versions, with its capacity at `to`.
pub fn History.wires_changed(self, from: Version, to: Version) -> Map<Wire, Amount?> {
  var changed = Map<Wire, Amount?>()
  for commit in @commits[min(from, to)..max(from, to)] {
    for edit_made in commit.wires {
      wire = Wire.between(@ids[edit_made.a], @ids[edit_made.b])
      changed[wire] = @capacity_at(wire, to)
    }
  }

  changed
}

// After a failure, the history holds part of the commit and mustn't be used.
pub fn History.add(edit self, take commit: Commit) {
  claim if succeeds { @commits == old @commits + [commit] }

  version = @latest() + 1
  if commit.version != version or commit.snapshot >= version { fail Inconsistent { version } }

  for site in commit.sites {
    if @ids.has(site.name) { fail Inconsistent { version } }
    @ids[site.name] = @sites.size
    @sites.push(SiteRecord { name: site.name, kind: site.kind, added_in: version })
  }

  for wire in commit.wires {
    a = @ids.get(wire.a) else fail Inconsistent { version }
    b = @ids.get(wire.b) else fail Inconsistent { version }
    if a == b { fail Inconsistent { version } }
    @revise(Wire.between(a, b), Revision { version, capacity: wire.capacity })
  }

  @commits.push(commit)
}

fn History.revise(edit self, wire: Wire, revision: Revision) {
  if not @revisions.has(wire) {
    @sites[wire.low].neighbors.push(wire.high)
    @sites[wire.high].neighbors.push(wire.low)
  }

  @revisions.get_or_insert(wire, []).push(revision)
}
