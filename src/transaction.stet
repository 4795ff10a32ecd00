// One crew's edits, made on a snapshot and seen by nobody else.
import ./history { Commit, History, NewSite, Version, WireEdit }
import ./network { Amount, Kind, Wire }

// The names of a wire's ends, in order.
pub data Ends { a: Text, b: Text }

// An edit that makes no sense on the crew's own snapshot.
pub type Mistake =
  | site_exists(Text)
  | no_such_site(Text)
  | wire_to_itself(Text)
  | wire_exists(Ends)
  | no_such_wire(Ends)

pub type Transaction {
  pub readonly crew: Text,
  pub readonly snapshot: Version,
  pub readonly sites: Map<Text, Kind> = Map(),
  // Only wires that differ from the snapshot, so an edit that was undone clashes with nobody.
  pub readonly wires: Map<Ends, Amount?> = Map(),
}

pub fn Ends.new(a: Str, b: Str) -> Ends {
  if a < b { Ends { a, b } } else { Ends { a: b, b: a } }
}

pub fn Transaction.new(crew: Str, snapshot: Version) -> Transaction {
  Transaction { crew, snapshot }
}

pub fn Transaction.add_site(edit self, history: History, name: Str, kind: Kind) {
  if @has_site(history, name) { fail Mistake.site_exists(name) }
  @sites[name] = kind
}

pub fn Transaction.add_wire(edit self, history: History, ends: Ends, capacity: Amount) {
  @check_ends(history, ends)
  if @capacity(history, ends) is not none { fail Mistake.wire_exists(ends) }
  @set_wire(history, ends, capacity)
}

pub fn Transaction.remove_wire(edit self, history: History, ends: Ends) {
  @check_ends(history, ends)
  if @capacity(history, ends) is none { fail Mistake.no_such_wire(ends) }
  @set_wire(history, ends, none)
}

// Returns a wire's capacity as this crew sees it, or none if it sees no such wire.
pub fn Transaction.capacity(self, history: History, ends: Ends) -> Amount? {
  if @wires.get(ends) is some(capacity) { capacity } else { @snapshot_capacity(history, ends) }
}

// Whether a commit is this crew's, with all of its changes to wires and no others.
pub spec fn Transaction.is_recorded_by(self, commit: Commit) -> Bool {
  commit.crew == @crew
    and commit.snapshot == @snapshot
    and commit.wires.size == @wires.size
    and every i, entry in @wires.entry_list() {
      commit.wires[i] == WireEdit { a: entry.key.a, b: entry.key.b, capacity: entry.value }
    }
}

// The next commit, if the history allows it. Sites that others have added since are left out.
pub fn Transaction.as_commit(self, history: History) -> Commit {
  claim @is_recorded_by(result)
  claim result.version == history.latest() + 1

  var commit = Commit { version: history.latest() + 1, crew: @crew, snapshot: @snapshot }
  for name, kind in @sites {
    if history.id_at(name, history.latest()) is none { commit.sites.push(NewSite { name, kind }) }
  }

  commit.wires = @wires.map((ends, capacity) => WireEdit { a: ends.a, b: ends.b, capacity })
  commit
}

fn Transaction.has_site(self, history: History, name: Str) -> Bool {
  @sites.has(name) or history.id_at(name, @snapshot) is not none
}

fn Transaction.check_ends(self, history: History, ends: Ends) {
  if not @has_site(history, ends.a) { fail Mistake.no_such_site(ends.a) }
  if not @has_site(history, ends.b) { fail Mistake.no_such_site(ends.b) }
  if ends.a == ends.b { fail Mistake.wire_to_itself(ends.a) }
}

fn Transaction.snapshot_capacity(self, history: History, ends: Ends) -> Amount? {
  wire = Wire.between(try history.id_at(ends.a, @snapshot), try history.id_at(ends.b, @snapshot))
  history.capacity_at(wire, @snapshot)
}

fn Transaction.set_wire(edit self, history: History, ends: Ends, capacity: Amount?) {
  if capacity == @snapshot_capacity(history, ends) {
    @wires.swap_remove(ends)
  } else {
    @wires[ends] = capacity
  }
}
