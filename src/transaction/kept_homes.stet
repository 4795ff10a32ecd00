// The homes that a plan means to leave supplied, though it takes one of their wires. If such a home
// ends up with no wire at all, it's stranded, and not disconnected on purpose.
part of transaction

// Why a home is still kept if the crew sees no wire at it.
pub type Hold =
  // The plan was keeping it at the last refresh, which may have shown that others took its other
  // wires. This ends when the crew removes a wire there, since it then sees what's left.
  | carried
  // The plan was keeping it as the crew settled a clash there. Making the edit again is a removal
  // too, so no removal ends this. Once `check` has reported the home stranded, it's just carried.
  | protected

// Whether the plan takes one of a home's wires, leaves it another, and doesn't retire it.
pub fn Transaction.keeps(self, history: History, id: SiteId) -> Bool {
  claim if @snapshot <= history.commits.size { result == @keeps_home(history, id) }

  site = history.sites[id]
  site.added_as is :home(_)
    and @wires.removes_a_wire_at(site.name)
    and not @retires(site.name)
    and (@held_homes.has(site.name) or @sees_a_wire(history, id))
}

fn Transaction.kept_homes(self, history: History) -> List<Text> {
  claim if @snapshot <= history.commits.size {
    every id, site in history.sites { result.has(site.name) == @keeps_home(history, id) }
  }

  var kept = List<Text>()
  names = @wires.sites_losing_a_wire()
  for at, name in names {
    invariant if @snapshot <= history.commits.size {
      every id, site in history.sites {
        kept.has(site.name) == (@keeps_home(history, id) and names[..at].has(site.name))
      }
    }

    if history.id_at(name, history.latest()) is some(id) and @keeps(history, id) { kept.push(name) }
  }

  kept
}

// At a refresh, the homes that were kept take the place of those carried from the one before.
fn Transaction.carry_over(edit self, kept: [Text]) {
  proved require @has_moved()
  claim identical(self, Transaction { ..old self, held_homes: @held_homes })
  claim every home: Text { @protects(home) == (old self).protects(home) }
  claim every home in kept { @held_homes.has(home) }

  @held_homes.retain((_, hold) => hold is :protected)
  for home in kept { _ = @held_homes.get_or_insert(home, :carried) }
}

// The crew has removed a wire at a site.
fn Transaction.stop_carrying(edit self, name: Str) {
  if @held_homes.get(name) is some(:carried) { @held_homes.swap_remove(name) }
}

// The crew is about to set a wire. That protects its ends if it settles a clash, or may be a try at
// it. If a try didn't count, the removal that comes with it would give up a home too soon.
fn Transaction.protect_kept_ends(edit self, history: History, ends: Ends, capacity: Amount?) {
  is_a_try = match @wire_standing(history, ends) {
    :clear => false
    :unreported_clash => capacity is not none
    :reported_clash => true
  }

  if is_a_try {
    @protect_if_kept(history, ends.a)
    @protect_if_kept(history, ends.b)
  }
}

fn Transaction.protect_if_kept(edit self, history: History, name: Str) {
  proved require @has_moved()

  id = history.id_at(name, @snapshot) else panic("a clash is on the snapshot")
  if not @keeps(history, id) { return }

  // A new home isn't protected just for the wires of a site that has taken its name.
  if @is_own_site(history, name)
      and not @held_homes.has(name)
      and not @wires.leaves_a_wire_at(name) {
    return
  }

  @held_homes[name] = :protected
}

fn Transaction.note_reported_stranding(edit self, problem: Problem) {
  home: Str = match problem {
    :stranded(path) => path.sites[0]
    :dead_end(name, _) => name
    else => return
  }

  if @held_homes.has(home) { @held_homes[home] = :carried }
}

// The rest is only for claims.

pub spec fn Transaction.protects(self, home: Str) -> Bool {
  @held_homes.get(home) is some(:protected)
}

// Whether a site is a home from which the crew took a wire, while leaving it another.
pub spec fn Transaction.keeps_home(self, history: History, id: Int) -> Bool {
  opaque

  claim if result { 0 <= id < history.sites.size }

  history.sites.get(id) is some(site)
    and site.added_as is :home(_)
    and (any made in @wires.all() { made.capacity is none and touches(made, site.name) })
    and @leaves_a_wire_at(history, site.name)
}

// Whether the crew means a site to keep a wire: it sees one there, or never chose to lose the
// last. A refresh may also show it a new wire at a site that it has retired.
pub spec fn Transaction.leaves_a_wire_at(self, history: History, name: Str) -> Bool {
  (@sees_a_wire_at(history, name) or @held_homes.has(name)) and not @retires(name)
}

// Whether such a home has no wire at all, once the plan is combined with newer commits.
pub spec fn Transaction.loses_a_kept_home(self, history: History, combined: Graph) -> Bool {
  opaque

  any id in 0..history.sites.size { @keeps_home(history, id) and not combined.has_wire(id) }
}

spec fn is_stranding_of(problem: Problem, home: Str) -> Bool {
  match problem {
    :stranded(path) => path.sites.first() == home
    :dead_end(name, _) => name == home
    else => false
  }
}
