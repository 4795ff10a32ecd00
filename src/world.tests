// An engine and the slow models, side by side. Each step is taken in both, and every answer of the
// engine is compared with theirs.
import random
import ./crew_model { CrewModel, Trouble, trouble_of }
import ./diagnosis { Problem }
import ./engine { Engine }
import ./model { Model, ends }
import ./network { Kind }
import ./transaction { Edit, Transaction }
import ./view { View }
import ./wire_edits { Ends }

// The last two aren't on the first map, so several crews may add them, and not all alike.
pub const sites: List<(Text, Kind)> = [
  ("T1", :transformer(none)),
  ("T2", :transformer(none)),
  ("P1", :pole),
  ("P2", :pole),
  ("P3", :pole),
  ("H0", :home(0)),
  ("H1", :home(1)),
  ("H2", :home(2)),
  ("P4", :pole),
  ("H3", :home(3)),
]

// A transaction, and what the model makes of it.
pub data Crew { transaction: Transaction, model: CrewModel }

pub type World {
  engine: Engine,
  pub readonly versions: List<Model>,
  pub readonly collisions: List<Problem> = [],  // Those of plans that were sound alone.
}

// Version 1 has the first sites, and no wires.
pub fn World.new() -> World {
  var world = World { engine: Engine(), versions: [Model {}] }, first = world.begin(0)
  for (name, kind) in sites[..sites.size - 2] { world.apply(edit first, :add_site(name, kind)) }
  expect world.commit(first).is_empty()
  world
}

pub fn World.begin(self, version: Int) -> Crew {
  Crew { transaction: Transaction("crew", version), model: CrewModel(@versions, version) }
}

pub fn World.apply(self, edit crew: Crew, made: Edit) {
  crew.transaction.apply(@engine.history, made)
  crew.model.apply(@versions, made)
}

pub fn World.refresh(self, edit crew: Crew) {
  crew.transaction.refresh(@engine.history)
  crew.model.refresh(@versions)
  expect crew.transaction.snapshot == crew.model.version
}

// Removes a wire if the crew sees one, and otherwise adds it.
pub fn World.toggle(self, edit crew: Crew, a: Str, b: Str, capacity: Int) {
  is_there = crew.model.own.capacity(a, b) is not none
  @apply(
    edit crew,
    if is_there { :remove_wire(Ends(a, b)) } else { :add_wire(Ends(a, b), capacity) },
  )
}

// Removes the wires that the crew sees at a site, and then the site. If that's a new one whose name
// has been taken, the other site and its wires stay.
pub fn World.retire(self, edit crew: Crew, name: Str) {
  is_own = crew.model.owns(@versions, name)
  for neighbor in crew.model.own.neighbors(name) {
    if is_own and not crew.model.own_wires().has(ends(name, neighbor)) { continue }
    expect crew.transaction.retire(@engine.history, name) fails :still_wired(_)
    @apply(edit crew, :remove_wire(Ends(name, neighbor)))
  }

  @apply(edit crew, :retire(name))
}

// If a problem is a clash over a wire or a changed site, sets that as the snapshot has it.
pub fn World.settle(self, edit crew: Crew, problem: Problem) {
  line: Edit = match problem {
    :wire_clash(wire) => match crew.model.snapshot.capacity(wire.a, wire.b) {
      some(capacity) => :add_wire(wire, capacity)
      none => :remove_wire(wire)
    }
    :site_clash(name) => match crew.model.snapshot.kinds[name] {
      :home(load) => :set_load(name, load)
      :transformer(rating) => :set_rating(name, rating)
      :retired => :retire(name)
      :pole => panic("a pole is only changed by retiring it")
    }
    else => return
  }

  @apply(edit crew, line)
}

pub fn World.check(edit self, edit crew: Crew) -> Problem? {
  own_problem = @engine.check(edit crew.transaction)
  model = crew.model
  troubles = model.troubles(@versions, model.version)
  expect own_problem.map(problem => trouble_of(problem)) == troubles.first()
  cuts_off_kept_home =
    model.own.kinds.any((site, _) => not model.own.has_wire(site) and model.keeps(site))
  if model.carried_sites.is_empty() and model.carried_wires.is_empty() and not cuts_off_kept_home {
    expect (own_problem is none) == model.own.is_valid()
  }

  if own_problem is some(problem) {
    expect model.would_have(@versions, problem, model.version)
    if trouble_of(problem) != :clash { expect_real(problem, model.own) }
    crew.model.note_report(problem)
  }

  own_problem
}

// Checks and commits a plan, and returns every kind of problem that the model finds with it.
pub fn World.commit(edit self, take crew: Crew) -> List<Trouble> {
  own_problem = @check(edit crew)
  head = copy @versions[@versions.size - 1]
  merged = crew.model.laid_over(head)
  troubles = crew.model.troubles(@versions, @versions.size - 1)
  match @engine.commit(crew.transaction) {
    :committed(version, _) => {
      expect version == @versions.size and troubles.is_empty() and crew.model.fits(head)
      expect merged != head
      @versions.push(merged)
    }
    :unchanged => expect troubles.is_empty() and merged == head
    :refused(refusal) => {
      expect trouble_of(refusal.problem) == troubles.first()
      if troubles[0] != :clash {
        expect not crew.model.fits(head)
        expect_real(refusal.problem, merged)
      }

      expect refusal.culprit == crew.model.culprit(@versions, refusal.problem)
      if own_problem is none { @collisions.push(refusal.problem) }
    }
  }

  troubles
}

fn expect_real(problem: Problem, merged: Model) {
  match problem {
    :retired_end(wire, site) => expect merged.ends_at_retired(wire.a, wire.b, site)
    :loop(path) => {
      expect merged.is_wired_along(path) and path[0] == path[path.size - 1]
      expect path.size > 3 and Set.of(path).size == path.size - 1
    }
    :tie(path) => expect merged.supply_paths(path[0]).has(path)
      and merged.is_transformer(path[0])
      and path.size > 1
    :stranded(broken) => {
      path = broken.sites
      expect merged.is_home(path[0]) and merged.supply_paths(path[0]).is_empty()
      expect was_transformer(merged, path[path.size - 1]) and not broken.gaps.is_empty()
      for i in 1..path.size {
        expect broken.gaps.has(i - 1) == (merged.capacity(path[i - 1], path[i]) is none)
      }
    }
    :dead_end(home, site) => expect merged.is_home(home)
      and merged.capacity(home, site) is not none
      and merged.supply_paths(home).is_empty()
    :overload(overload) => {
      [.., a, b] = overload.path else panic("a path has a wire")
      expect merged.supply_paths(b) == [overload.path.reversed()]
      expect overload.load == merged.load_on(a, b) and overload.capacity == merged.capacity(a, b)
      expect overload.load > overload.capacity
    }
    :over_rating(name, load, rating) => {
      expect merged.kinds[name] == :transformer(rating)
      expect load == merged.supply_of(name) and load > rating
    }
    :wire_clash(_) | :name_clash(_) | :site_clash(_) => panic("these crews don't clash")
  }
}

// A stranded home's old path may lead to a transformer that has been retired since.
fn was_transformer(model: Model, site: Str) -> Bool {
  model.is_transformer(site) or (model.is_retired(site) and sites.has((site, :transformer(none))))
}

// Moves one view between random versions, and compares it with the model at each.
pub fn World.expect_every_version(self, edit rng: random.Rng) {
  expect @engine.history.latest() == @versions.size - 1
  var view = View()
  for _ in @versions {
    version = rng.below(@versions.size)
    view.move_to(@engine.history, version)
    var wires = Map<(Text, Text), Int>()
    for id, site in view.network.sites {
      record = @engine.history.sites[id]
      kind: Kind? = if record.added_in <= version { site.kind } else { none }
      expect kind == @versions[version].kinds.get(record.name)
      feed = site.feed else continue
      names = ends(@engine.history.sites[id].name, @engine.history.sites[feed.from].name)
      wires[names] = feed.capacity
      expect site.served.load == @versions[version].load_on(names.0, names.1)
    }

    expect wires == @versions[version].wires
  }
}
