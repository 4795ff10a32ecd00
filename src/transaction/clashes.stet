// Where a plan would overwrite a change that its crew never saw. There are three kinds of clash,
// which are reported in this order:
// - A name clash: another commit has added one of the plan's new sites differently, or changed it.
// - A site clash: another commit has changed a site since the crew did.
// - A wire clash: likewise, for a wire.
//
// A refresh brings a clash into the snapshot, where `check` can report it. The crew can then settle
// a site's or a wire's, by setting it as the snapshot has it.
part of transaction

// Whether an edit hides a change that a refresh has brought in, and whether `check` has said so.
type Standing = clear | unreported_clash | reported_clash

// Returns the clash to report, among those with the commits up to version `through`.
pub fn Transaction.first_clash(self, history: History, through: Version) -> Refusal? {
  claim if through == history.commits.size { (result is not none) == @has_clash(history) }

  @first_name_clash(history, through)
    else @first_site_clash(history, through)
    else @first_wire_clash(history, through)
}

// The first in the order of the plan's new sites.
fn Transaction.first_name_clash(self, history: History, through: Version) -> Refusal? {
  claim if through == history.commits.size and not @has_site_clash(history) {
    (result is not none) == @has_name_clash(history)
  }

  @new_sites.find_map(site => {
    :taken(culprit) = @new_site_state(history, site.name, site.kind, through) else return none
    Refusal { problem: :name_clash(site.name), culprit }
  })
}

// The one that another crew changed first.
fn Transaction.first_site_clash(self, history: History, through: Version) -> Refusal? {
  claim if through == history.commits.size { (result is not none) == @has_site_clash(history) }

  var first: (Text, Version)? = none
  for name, planned in @changed_sites {
    version = history.first_site_change_after(name, planned.made_on) else continue
    if version > through or (first is some((_, earliest)) and earliest <= version) { continue }
    first = (name, version)
  }

  (name, culprit) = try first
  Refusal { problem: :site_clash(name), culprit }
}

// The first in the order of the plan's wires.
fn Transaction.first_wire_clash(self, history: History, through: Version) -> Refusal? {
  claim if through == history.commits.size { (result is not none) == @has_wire_clash(history) }

  for ends, planned in @wires.by_ends {
    if planned.made_on >= through { continue }
    version = history.first_wire_change_after(ends.a, ends.b, planned.made_on) else continue
    if version <= through {
      return Refusal { problem: :wire_clash(ends), culprit: version }
    }
  }

  none
}

fn Transaction.note_reported_clash(edit self, problem: Problem) {
  if problem is :site_clash(name) { @reported_sites.add(name) }
  if problem is :wire_clash(ends) { @reported_wires.add(ends) }
}

// A report only holds on the snapshot that it was made on.
fn Transaction.forget_reported_clashes(edit self) {
  @reported_sites.clear()
  @reported_wires.clear()
}

fn Transaction.site_standing(self, history: History, name: Str) -> Standing {
  claim (result is not :clear) == @hides_site_change(history, name)
  claim result is :clear or (result is :reported_clash) == @reported_sites.has(name)

  planned = @changed_sites.get(name) else return :clear
  @standing(history.first_site_change_after(name, planned.made_on), @reported_sites.has(name))
}

fn Transaction.wire_standing(self, history: History, ends: Ends) -> Standing {
  claim (result is not :clear) == @hides_wire_change(history, ends)
  claim result is :clear or (result is :reported_clash) == @reported_wires.has(ends)

  planned = @wires.by_ends.get(ends) else return :clear
  @standing(
    history.first_wire_change_after(ends.a, ends.b, planned.made_on),
    @reported_wires.has(ends),
  )
}

fn Transaction.standing(self, changed_in: Version?, is_reported: Bool) -> Standing {
  version = changed_in else return :clear
  if version > @snapshot { return :clear }
  if is_reported { :reported_clash } else { :unreported_clash }
}

// A line that settles a clash is never a mistake, whatever the crew sees there.
fn Transaction.settles_site(self, history: History, name: Str, kind: Kind) -> Bool {
  @site_standing(history, name) is :reported_clash and kind == @snapshot_kind(history, name)
}

fn Transaction.settles_wire(self, history: History, ends: Ends, capacity: Amount?) -> Bool {
  @wire_standing(history, ends) is :reported_clash and capacity == @snapshot_capacity(history, ends)
}

// The rest is only for claims.

pub spec fn Transaction.has_clash(self, history: History) -> Bool {
  @has_name_clash(history) or @has_site_clash(history) or @has_wire_clash(history)
}

pub spec fn Transaction.has_name_clash(self, history: History) -> Bool {
  any site in @new_sites.all() { is_taken(history, site.name, site.kind) }
}

// Whether a commit has given a new site's name to a different site, or has changed the site that it
// gave it to.
spec fn is_taken(history: History, name: Str, kind: Kind) -> Bool {
  history.id_of(name) is some(id)
    and (history.sites[id].added_as != kind
      or any commit in history.commits { changes_site(commit, name) })
}

// Whether a commit has changed a site since the crew did.
pub spec fn Transaction.has_site_clash(self, history: History) -> Bool {
  any name, planned in @changed_sites {
    any at in planned.made_on..history.commits.size { changes_site(history.commits[at], name) }
  }
}

// Whether a commit has changed a wire since the crew did.
pub spec fn Transaction.has_wire_clash(self, history: History) -> Bool {
  any ends, planned in @wires.by_ends {
    wire_was_changed(history, ends, planned.made_on, history.commits.size)
  }
}

// Whether a commit after one version, and up to another, changed a wire.
pub spec fn wire_was_changed(history: History, ends: Ends, after: Version, through: Int) -> Bool {
  any at in after..min(through, history.commits.size) {
    changes_wire(history.commits[at], ends.a, ends.b)
  }
}

// Whether the snapshot has a change that was made since the crew edited the same wire.
pub spec fn Transaction.hides_wire_change(self, history: History, ends: Ends) -> Bool {
  @wires.by_ends.get(ends) is some(planned)
    and wire_was_changed(history, ends, planned.made_on, @snapshot)
}

pub spec fn Transaction.hides_site_change(self, history: History, name: Str) -> Bool {
  @changed_sites.get(name) is some(planned)
    and any at in planned.made_on..min(@snapshot, history.commits.size) {
      changes_site(history.commits[at], name)
    }
}

// Whether a wire's clash has been reported, and the snapshot has this capacity there.
pub spec fn Transaction.can_settle_wire(
  self,
  history: History,
  ends: Ends,
  capacity: Amount?,
) -> Bool {
  @hides_wire_change(history, ends)
    and @reported_wires.has(ends)
    and @snapshot <= history.commits.size
    and capacity == capacity_after(history.commits[..@snapshot], ends.a, ends.b)
}

pub spec fn Transaction.can_settle_site(self, history: History, name: Str, kind: Kind) -> Bool {
  @hides_site_change(history, name)
    and @reported_sites.has(name)
    and @snapshot <= history.commits.size
    and history.has_site_at(name, @snapshot)
    and history.id_of(name) is some(id)
    and kind == history.committed_kind(history.sites[id], @snapshot)
}

// Whether the plan has lost its change to one site, and has every other edit.
pub spec fn Transaction.has_dropped_site_edit(self, before: Transaction, name: Str) -> Bool {
  not @changed_sites.has(name)
    and @new_sites.get(name) is none
    and identical(@wires, before.wires)
    and every other: Text {
      other == name or @changed_sites.get(other) == before.changed_sites.get(other)
    }
}

// A refresh never lets a crew overwrite a change: what clashed before it still does.
pub proof fn a_refresh_forgives_no_clash(
  before: Transaction,
  after: Transaction,
  history: History,
) {
  require after.is_refresh_of(before, history)
  claim after.has_wire_clash(history) == before.has_wire_clash(history)
  claim after.has_site_clash(history) == before.has_site_clash(history)
  claim after.has_name_clash(history) == before.has_name_clash(history)
}
