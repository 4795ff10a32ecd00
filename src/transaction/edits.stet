// What each of a crew's edits does to its plan, and which of them are mistakes.
part of transaction

pub type Edit =
  | add_site(name: Text, kind: Kind)
  | set_load(home: Text, load: Amount)
  | set_rating(transformer: Text, rating: Amount?)
  | retire(site: Text)
  | add_wire(Ends, capacity: Amount)
  | remove_wire(Ends)

// An edit that makes no sense on the crew's own snapshot.
pub type Mistake =
  | site_exists(Text)
  | name_retired(Text)
  | no_such_site(Text)
  | not_a_home(Text)
  | not_a_transformer(Text)
  | still_wired(Text)
  | wire_to_itself(Text)
  | wire_exists(Ends)
  | no_such_wire(Ends)

pub fn Transaction.apply(edit self, history: History, wanted: Edit) {
  match wanted {
    :add_site(name, kind) => @add_site(history, name, kind)
    :set_load(name, load) => @set_load(history, name, load)
    :set_rating(name, rating) => @set_rating(history, name, rating)
    :retire(name) => @retire(history, name)
    :add_wire(ends, capacity) => @add_wire(history, ends, capacity)
    :remove_wire(ends) => @remove_wire(history, ends)
  }
}

pub fn Transaction.add_site(edit self, history: History, name: Str, kind: Kind) {
  claim @keeps_safeguards_of(old self, history)

  match @find_kind(history, name) {
    none => @new_sites.set(name, kind)
    some(:retired) => fail Mistake.name_retired(name)
    some(_) => fail Mistake.site_exists(name)
  }
}

pub fn Transaction.set_load(edit self, history: History, name: Str, load: Amount) {
  claim @keeps_safeguards_of(old self, history)
  claim if (old self).can_settle_site(history, name, :home(load)) {
    succeeds and @has_dropped_site_edit(old self, name)
  }

  if not @settles_site(history, name, :home(load)) and @kind_of(history, name) is not :home(_) {
    fail Mistake.not_a_home(name)
  }

  @set_kind(history, name, :home(load))
}

pub fn Transaction.set_rating(edit self, history: History, name: Str, rating: Amount?) {
  claim @keeps_safeguards_of(old self, history)
  claim if (old self).can_settle_site(history, name, :transformer(rating)) {
    succeeds and @has_dropped_site_edit(old self, name)
  }

  if not @settles_site(history, name, :transformer(rating))
      and @kind_of(history, name) is not :transformer(_) {
    fail Mistake.not_a_transformer(name)
  }

  @set_kind(history, name, :transformer(rating))
}

pub fn Transaction.retire(edit self, history: History, name: Str) {
  claim @keeps_safeguards_of(old self, history)
  claim if (old self).can_settle_site(history, name, :retired) {
    succeeds and @has_dropped_site_edit(old self, name)
  }

  if not @settles_site(history, name, :retired) {
    _ = @kind_of(history, name)
    if @is_wired(history, name) { fail Mistake.still_wired(name) }
  }

  @set_kind(history, name, :retired)
}

pub fn Transaction.add_wire(edit self, history: History, ends: Ends, capacity: Amount) {
  claim if succeeds { @has_set(old self, history, ends, capacity) }
  claim @keeps_safeguards_of(old self, history)
  claim if (old self).can_settle_wire(history, ends, capacity) {
    succeeds and not @wires.by_ends.has(ends)
  }

  if not @settles_wire(history, ends, capacity) {
    @check_ends(history, ends)
    if @capacity(history, ends) is not none { fail Mistake.wire_exists(ends) }
  }

  @set_wire(history, ends, capacity)
}

pub fn Transaction.remove_wire(edit self, history: History, ends: Ends) {
  claim if succeeds { @has_set(old self, history, ends, none) }
  claim @keeps_safeguards_of(old self, history)
  claim if (old self).can_settle_wire(history, ends, none) {
    succeeds and not @wires.by_ends.has(ends)
  }

  // After a refresh, the crew may see a wire at a retired site, and has to be able to remove it.
  is_missing = ends.a == ends.b or @capacity(history, ends) is none
  if is_missing and not @settles_wire(history, ends, none) {
    @check_ends(history, ends)
    fail Mistake.no_such_wire(ends)
  }

  @set_wire(history, ends, none)
  @stop_carrying(ends.a)
  @stop_carrying(ends.b)
}

// Returns the kind of a site that's on this crew's map.
fn Transaction.kind_of(self, history: History, name: Str) -> Kind {
  if @find_kind(history, name) is some(kind) and kind is not :retired { return kind }
  fail Mistake.no_such_site(name)
}

fn Transaction.check_ends(self, history: History, ends: Ends) {
  _ = @kind_of(history, ends.a)
  _ = @kind_of(history, ends.b)
  if ends.a == ends.b { fail Mistake.wire_to_itself(ends.a) }
}

// Whether this crew sees a wire at a site. If a different site has taken a new one's name, its
// wires don't count.
fn Transaction.is_wired(self, history: History, name: Str) -> Bool {
  if @is_own_site(history, name) { return @wires.leaves_a_wire_at(name) }
  id = history.id_at(name, @snapshot) else panic("a site is the plan's own or the snapshot's")
  @sees_a_wire(history, id)
}

fn Transaction.set_kind(edit self, history: History, name: Str, kind: Kind) {
  if @settles_site(history, name, kind) {
    // The crew accepts the other's change, so if it had added that site, it no longer does.
    @changed_sites.swap_remove(name)
    @new_sites.remove(name)
  } else if @is_own_site(history, name) {
    @set_own_site(history, name, kind)
  } else if kind == @snapshot_kind(history, name) and @site_standing(history, name) is :clear {
    @changed_sites.swap_remove(name)
  } else {
    @changed_sites.get_or_insert(name, Planned { value: kind, made_on: @snapshot }).value = kind
  }
}

fn Transaction.set_wire(edit self, history: History, ends: Ends, capacity: Amount?) {
  @protect_kept_ends(history, ends, capacity)
  if capacity == @snapshot_capacity(history, ends)
      and @wire_standing(history, ends) is not :unreported_clash {
    @wires.drop(ends)
  } else {
    @wires.set(ends, capacity, @snapshot)
  }
}

// The rest is only for claims.

// Whether every clash that hadn't been reported is still there, and still unreported, and every
// home that was protected still is.
pub spec fn Transaction.keeps_safeguards_of(self, before: Transaction, history: History) -> Bool {
  identical(@reported_wires, before.reported_wires)
    and identical(@reported_sites, before.reported_sites)
    and (every ends: Ends {
      if before.hides_wire_change(history, ends) and not before.reported_wires.has(ends) {
        @hides_wire_change(history, ends)
      }
    })
    and (every name: Text {
      if before.hides_site_change(history, name) and not before.reported_sites.has(name) {
        @hides_site_change(history, name)
      }
    })
    and every home: Text {
      if before.protects(home) { @protects(home) }
    }
}

// Whether one wire has been set, and nothing else. It's an edit just if it differs from the
// snapshot, or has a clash that hasn't been reported.
pub spec fn Transaction.has_set(
  self,
  before: Transaction,
  history: History,
  ends: Ends,
  capacity: Amount?,
) -> Bool {
  identical(self, Transaction { ..before, wires: @wires, held_homes: @held_homes })
    and (every name: Text {
      if name == ends.a or name == ends.b {
        @protects(name)
          or @held_homes.has(name) == (before.held_homes.has(name) and capacity is not none)
      } else {
        @held_homes.get(name) == before.held_homes.get(name)
      }
    })
    and (every other: Ends {
      other == ends or @wires.by_ends.get(other) == before.wires.by_ends.get(other)
    })
    and (@snapshot > history.commits.size or match @wires.by_ends.get(ends) {
      some(set) => set.value == capacity
        and set.made_on == (before.wires.by_ends.get(ends)?.made_on else @snapshot)
        and (capacity != capacity_after(history.commits[..@snapshot], ends.a, ends.b)
          or (before.hides_wire_change(history, ends) and not before.reported_wires.has(ends)))
      none => capacity == capacity_after(history.commits[..@snapshot], ends.a, ends.b)
    })
}
