// One crew's edits, made on a snapshot and seen by nobody else. This file has what the crew sees,
// and the commit that its plan would make. Each part has the rules of one subject.
part transaction/clashes
part transaction/edits
part transaction/kept_homes
part transaction/new_sites
part proofs/transaction

import ./committed {
  a_lost_wire_was_removed, capacity_after, changes_wire, changes_site, edited, graph_after, touches,
  edits_have_no_direction, some_edit_decides,
}
import ./diagnosis { Problem, Refusal }
import ./graph { Graph }
import ./history {
  Commit, History, NewSite, SiteEdit, SiteRecord, Version, WireEdit, later_sites_have_no_wires,
  wires_join_neighbors,
}
import ./network { Amount, Kind, SiteId, Wire }
import ./site_list { SiteList }
import ./wire_edits { Ends, Planned, WireEdits }

pub type Transaction {
  pub readonly crew: Text,
  pub readonly snapshot: Version,
  began_on: ProofOnly<Version>,
  pub readonly new_sites: SiteList = SiteList(),
  // An edit that's undone is dropped, and so clashes with nobody, unless it already has a clash
  // that the crew hasn't been told of.
  pub readonly changed_sites: Map<Text, Planned<Kind>> = Map(),
  pub readonly wires: WireEdits = WireEdits(),
  // Where `check` has reported a clash, on this snapshot.
  reported_sites: Set<Text> = Set(),
  reported_wires: Set<Ends> = Set(),
  // The homes that are kept whether or not the crew sees a wire at them.
  pub readonly held_homes: Map<Text, Hold> = Map(),
}
  claim @began_on <= @snapshot
  claim every _, planned in @changed_sites { @began_on <= planned.made_on <= @snapshot }
  claim every _, planned in @wires.by_ends { @began_on <= planned.made_on <= @snapshot }
  claim @began_on < @snapshot or @held_homes.is_empty()

pub fn Transaction.new(crew: Str, snapshot: Version) -> Transaction {
  claim not result.has_moved()

  Transaction { crew, snapshot, began_on: proof_only(snapshot) }
}

// Moves the snapshot to the newest version. Each edit stays as it is, with the version that it was
// made on, so a clash is still a clash.
pub fn Transaction.refresh(edit self, history: History) {
  require @snapshot <= history.latest()
  claim @is_refresh_of(old self, history)

  if @snapshot == history.latest() { return }
  kept = @kept_homes(history)
  @snapshot = history.latest()
  @carry_over(kept)
  @forget_reported_clashes()
}

// Notes what `check` has told the crew.
pub fn Transaction.note_report(edit self, problem: Problem) {
  claim @has_been_told(old self, problem)

  @note_reported_clash(problem)
  @note_reported_stranding(problem)
}

// Returns a wire's capacity as this crew sees it, or none if it sees no such wire.
pub fn Transaction.capacity(self, history: History, ends: Ends) -> Amount? {
  claim if @snapshot <= history.commits.size { result == @sees(history, ends.a, ends.b) }

  proof if @snapshot <= history.commits.size {
    on_snapshot = capacity_after(history.commits[..@snapshot], ends.a, ends.b)
    if @wires.by_ends.position(ends) is some(at) { each_edit_decides(self, on_snapshot, at) }
  }

  if @wires.by_ends.get(ends) is some(planned) {
    planned.value
  } else {
    @snapshot_capacity(history, ends)
  }
}

pub fn Transaction.retires(self, name: Str) -> Bool {
  @changed_sites.get(name)?.value is some(:retired)
}

// Whether this crew sees any wire at one of the history's sites.
fn Transaction.sees_a_wire(self, history: History, id: SiteId) -> Bool {
  claim if @snapshot <= history.commits.size {
    result == @sees_a_wire_at(history, history.sites[id].name)
  }

  site = history.sites[id]
  proof if @snapshot <= history.commits.size {
    sees_only_new_wires_and_neighbors(self, history, id)
  }

  @wires.leaves_a_wire_at(site.name) or sees_a_neighbor(self, history, site)
}

fn sees_a_neighbor(transaction: Transaction, history: History, site: SiteRecord) -> Bool {
  claim if transaction.snapshot <= history.commits.size {
    result == has_seen_neighbor(transaction, history, site)
  }

  for neighbor in site.neighbors {
    other = history.sites[neighbor].name
    proof sees_both_ways(transaction, history, site.name, other)
    if transaction.capacity(history, Ends(site.name, other)) is not none { return true }
  }

  false
}

// The next commit, if the history allows it. Sites that others have added since are left out.
pub fn Transaction.as_commit(self, history: History) -> Commit {
  claim result == @next_commit(history)

  Commit {
    version: history.latest() + 1,
    crew: @crew,
    snapshot: @snapshot,
    sites: @new_sites.filter(site => history.id_at(site.name, history.latest()) is none),
    changed_sites: @changed_sites.map((name, planned) => SiteEdit { name, kind: planned.value }),
    wires: @wires.by_ends.map((ends, planned) => WireEdit {
      a: ends.a,
      b: ends.b,
      capacity: planned.value,
    }),
  }
}

// Returns a site's kind as this crew sees it, even if it's retired.
fn Transaction.find_kind(self, history: History, name: Str) -> Kind? {
  @changed_sites.get(name)?.value else @new_sites.get(name) else @snapshot_kind(history, name)
}

fn Transaction.snapshot_kind(self, history: History, name: Str) -> Kind? {
  history.kind_at(try history.id_at(name, @snapshot), @snapshot)
}

fn Transaction.snapshot_capacity(self, history: History, ends: Ends) -> Amount? {
  claim if @snapshot <= history.commits.size {
    result == capacity_after(history.commits[..@snapshot], ends.a, ends.b)
  }

  proof if @snapshot <= history.commits.size
      and not (history.has_site_at(ends.a, @snapshot) and history.has_site_at(ends.b, @snapshot)) {
    later_sites_have_no_wires(history, @snapshot, ends.a, ends.b)
  }

  wire = Wire.between(try history.id_at(ends.a, @snapshot), try history.id_at(ends.b, @snapshot))
  history.capacity_at(wire, @snapshot)
}

// The rest is only for claims.

// Whether a refresh has changed the snapshot.
pub spec fn Transaction.has_moved(self) -> Bool { @began_on != @snapshot }

// A plan that has stayed on its first snapshot clashes with just the commits since that, and keeps
// no home that it can't see a wire at.
pub proof fn an_unrefreshed_plan_is_judged_by_its_snapshot(transaction: Transaction) {
  require not transaction.has_moved()
  claim every _, planned in transaction.wires.by_ends { planned.made_on == transaction.snapshot }
  claim every _, planned in transaction.changed_sites { planned.made_on == transaction.snapshot }
  claim transaction.held_homes.is_empty()
}

// Whether this is the same plan on the newest version.
pub spec fn Transaction.is_refresh_of(self, before: Transaction, history: History) -> Bool {
  @snapshot == history.commits.size
    and @crew == before.crew
    and identical(@new_sites, before.new_sites)
    and identical(@wires, before.wires)
    and identical(@changed_sites, before.changed_sites)
    and (every home: Text { @protects(home) == before.protects(home) })
    // A report only holds on the snapshot that it was made on.
    and (identical(self, before) or (@reported_sites.is_empty() and @reported_wires.is_empty()))
    // A home that the crew meant to keep supplied is still kept.
    and every id in 0..history.sites.size {
      if before.keeps_home(history, id) { @keeps_home(history, id) }
    }
}

// Whether just this problem has been reported, and the plan is otherwise as it was.
pub spec fn Transaction.has_been_told(self, before: Transaction, problem: Problem) -> Bool {
  identical(self, Transaction {
    ..before,
    reported_sites: @reported_sites,
    reported_wires: @reported_wires,
    held_homes: @held_homes,
  })
    and (every ends: Ends {
      @reported_wires.has(ends) == (before.reported_wires.has(ends) or problem == :wire_clash(ends))
    })
    and (every name: Text {
      @reported_sites.has(name) == (before.reported_sites.has(name) or problem == :site_clash(name))
    })
    and every home, hold in before.held_homes {
      @held_homes.get(home) == hold
        or (is_stranding_of(problem, home) and @held_homes.get(home) == :carried)
    }
}

pub spec fn Transaction.site_edits(self) -> [SiteEdit] {
  @changed_sites.entry_list().map(entry => SiteEdit { name: entry.key, kind: entry.value.value })
}

// A crew sees its snapshot and its own edits, and no later commit.
pub spec fn Transaction.sees(self, history: History, a: Str, b: Str) -> Amount? {
  if @snapshot > history.commits.size { return none }
  edited(capacity_after(history.commits[..@snapshot], a, b), @wires.all(), a, b)
}

pub spec fn Transaction.sees_a_wire_at(self, history: History, name: Str) -> Bool {
  any other: Text { @sees(history, name, other) is not none }
}

// Whether a commit is this crew's, with all of its changes, and nothing of anyone else's.
pub spec fn Transaction.is_recorded_by(self, commit: Commit) -> Bool {
  commit.crew == @crew
    and commit.snapshot == @snapshot
    and commit.changed_sites == @site_edits()
    and commit.wires == @wires.all()
    and every site in commit.sites { @new_sites.get(site.name) == site.kind }
}

pub spec fn Transaction.has_its_sites_in(self, history: History) -> Bool {
  every site in @new_sites.all() {
    history.id_of(site.name) is some(id) and history.sites[id].added_as == site.kind
  }
}

// The new sites that no commit has added yet.
pub spec fn Transaction.still_new(self, history: History) -> [NewSite] {
  @new_sites.all().filter(site => history.id_of(site.name) is none)
}

pub spec fn Transaction.next_commit(self, history: History) -> Commit {
  Commit {
    version: history.commits.size + 1,
    crew: @crew,
    snapshot: @snapshot,
    sites: @still_new(history),
    changed_sites: @site_edits(),
    wires: @wires.all(),
  }
}
