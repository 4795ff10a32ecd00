// Random crews race each other, and every answer of the engine is compared with the model's.
import random
import ./diagnosis { Problem, Refusal }
import ./engine { Engine }
import ./model { Model, ends }
import ./network { Kind }
import ./transaction { Ends, Transaction }
import ./view { View }

// The last two aren't on the first map, so several crews may add them.
const sites: List<(Text, Kind)> = [
  ("T1", :transformer),
  ("T2", :transformer),
  ("P1", :pole),
  ("P2", :pole),
  ("P3", :pole),
  ("H0", :home(0)),
  ("H1", :home(1)),
  ("H2", :home(2)),
  ("P4", :pole),
  ("H3", :home(3)),
]

// A transaction, and what the model makes of it.
data Crew { transaction: Transaction, snapshot: Model, own: Model }

type World { engine: Engine, versions: List<Model>, rng: random.Rng }

fn World.new(seed: u32) -> World {
  var engine = Engine(), model = Model {}, first = Transaction("first", 0)
  for at, (name, kind) in sites {
    if at < sites.size - 2 { first.add_site(engine.history, name, kind) }
    if kind is :transformer { model.transformers.add(name) }
    if kind is :home(load) { model.loads[name] = load }
  }

  _ = engine.commit(first)
  World { engine, versions: [model, model], rng: random.new(seed) }
}

fn World.random_crew(edit self) -> Crew {
  version = max(1, @versions.size - 1 - @rng.below(5))
  var transaction = Transaction("crew", version), own = copy @versions[version]
  for _ in 0..=@rng.below(3) {
    var a = copy sites[@rng.below(sites.size)].0, b = copy sites[@rng.below(sites.size)].0
    if @rng.below(3) == 0 and @rng.choice(own.wires.keys()) is some(wire) { (a, b) = wire }
    if a == b { continue }
    for (name, kind) in sites {
      is_known = @engine.history.id_at(name, version) is not none or transaction.sites.has(name)
      if (name == a or name == b) and not is_known {
        transaction.add_site(@engine.history, name, kind)
      }
    }

    capacity: Int? = if own.capacity(a, b) is none { @rng.below(6) } else { none }
    own.set(a, b, capacity)
    if capacity is some(amount) {
      transaction.add_wire(@engine.history, Ends(a, b), amount)
    } else {
      transaction.remove_wire(@engine.history, Ends(a, b))
    }
  }

  Crew { transaction, snapshot: @versions[version], own }
}

fn differences(before: Model, after: Model) -> List<(Text, Text)> {
  (before.wires.keys() + after.wires.keys()).filter(
    wire => before.wires.get(wire) != after.wires.get(wire)
  )
}

fn Crew.laid_over(self, take model: Model) -> Model {
  for (a, b) in differences(@snapshot, @own) { model.set(a, b, @own.capacity(a, b)) }
  model
}

// Whether the result is valid, and every home that both sides left wired is still wired.
fn Crew.fits(self, model: Model) -> Bool {
  merged = @laid_over(model)
  merged.is_valid() and merged.loads.all((home, _) => {
    not merged.neighbors(home).is_empty()
      or model.neighbors(home).is_empty()
      or @own.neighbors(home).is_empty()
  })
}

fn World.clashes(self, crew: Crew, version: Int) -> Bool {
  theirs = differences(@versions[version - 1], @versions[version])
  differences(crew.snapshot, crew.own).any(wire => theirs.has(wire))
}

fn is_wired_along(model: Model, path: [Text]) -> Bool {
  for i in 1..path.size {
    if model.capacity(path[i - 1], path[i]) is none { return false }
  }

  true
}

fn expect_real(problem: Problem, merged: Model) {
  match problem {
    :loop(path) => {
      expect is_wired_along(merged, path) and path[0] == path[path.size - 1]
      expect path.size > 3 and Set.of(path).size == path.size - 1
    }
    :tie(path) => expect merged.supply_paths(path[0]).has(path)
      and merged.transformers.has(path[0])
      and path.size > 1
    :stranded(broken) => {
      path = broken.sites
      expect merged.loads.has(path[0]) and merged.supply_paths(path[0]).is_empty()
      expect merged.transformers.has(path[path.size - 1]) and not broken.gaps.is_empty()
      for i in 1..path.size {
        expect broken.gaps.has(i - 1) == (merged.capacity(path[i - 1], path[i]) is none)
      }
    }
    :dead_end(home, site) => expect merged.loads.has(home)
      and merged.capacity(home, site) is not none
      and merged.supply_paths(home).is_empty()
    :overload(overload) => {
      [.., a, b] = overload.path else panic("a path has a wire")
      expect merged.supply_paths(b) == [overload.path.reversed()]
      expect overload.load == merged.load_on(a, b) and overload.capacity == merged.capacity(a, b)
      expect overload.load > overload.capacity
    }
    :wire_clash(_) | :site_clash(_) => panic("these crews don't clash")
  }
}

// Whether a home has no supply once the plan is laid over a model, though it still has a wire, or
// both sides left it one.
fn Crew.strands(self, model: Model, home: Str) -> Bool {
  merged = @laid_over(model)
  merged.supply_paths(home).is_empty()
    and (merged.has_wire(home) or (model.has_wire(home) and @own.has_wire(home)))
}

// Whether the crew would have had this very problem, if `version` had been the newest.
fn World.would_have(self, crew: Crew, problem: Problem, version: Int) -> Bool {
  model = @versions[version]
  match problem {
    :wire_clash(wire) => {
      crew.own.capacity(wire.a, wire.b) != crew.snapshot.capacity(wire.a, wire.b)
        and @versions[crew.transaction.snapshot..=version].any(
          newer => newer.capacity(wire.a, wire.b) != crew.snapshot.capacity(wire.a, wire.b)
        )
    }
    :site_clash(_) => panic("these crews agree on their sites")
    :loop(path) | :tie(path) => is_wired_along(crew.laid_over(model), path)
    :stranded(broken) => crew.strands(model, broken.sites[0])
    :dead_end(home, _) => crew.strands(model, home)
    :overload(overload) => {
      [.., a, b] = overload.path else panic("a path has a wire")
      crew.laid_over(model).is_overloaded(a, b)
    }
  }
}

// The commit that's named is the one since which the plan has had that problem. None is named if
// the plan has that problem alone.
fn World.expect_culprit(self, crew: Crew, refusal: Refusal) {
  snapshot = crew.transaction.snapshot
  if @would_have(crew, refusal.problem, snapshot) {
    expect refusal.culprit is none
    return
  }

  var since = @versions.size
  while @would_have(crew, refusal.problem, since - 1) { since -= 1 }
  expect since < @versions.size and refusal.culprit == since
}

fn World.expect_fair(self, crew: Crew, refusal: Refusal) {
  head = @versions[@versions.size - 1]
  expect not crew.fits(head)
  expect_real(refusal.problem, crew.laid_over(head))
  if refusal.culprit is some(version) {
    expect crew.transaction.snapshot < version < @versions.size
    expect not crew.fits(@versions[version])
    expect not differences(@versions[version - 1], @versions[version]).is_empty()
  } else {
    expect not crew.own.is_valid()
  }
}

// Returns the refusal, if the crew's plan was valid alone and collided with another.
fn World.race_one_crew(edit self) -> Refusal? {
  crew = @random_crew()
  own_problem = @engine.check(crew.transaction)
  expect (own_problem is none) == crew.own.is_valid()
  if own_problem is some(problem) { expect_real(problem, crew.own) }

  head = copy @versions[@versions.size - 1]
  var has_clash = false
  for version in crew.transaction.snapshot + 1..@versions.size {
    if @clashes(crew, version) { has_clash = true }
  }

  match @engine.commit(crew.transaction) {
    :committed(version, _) => {
      expect version == @versions.size and not has_clash and crew.fits(head)
      @versions.push(crew.laid_over(head))
    }
    :unchanged => expect differences(crew.snapshot, crew.own).is_empty()
    :refused(refusal) => {
      if has_clash {
        expect refusal.problem is :wire_clash(_)
          and refusal.culprit is some(version)
          and version > crew.transaction.snapshot
          and @clashes(crew, version)
      } else {
        @expect_fair(crew, refusal)
      }

      @expect_culprit(crew, refusal)
      if own_problem is none { return refusal }
    }
  }

  none
}

fn World.expect_every_version(edit self) {
  expect @engine.history.latest() == @versions.size - 1
  var view = View()
  for _ in @versions {
    version = @rng.below(@versions.size)
    view.move_to(@engine.history, version)
    var wires = Map<(Text, Text), Int>()
    for id, site in view.network.sites {
      feed = site.feed else continue
      names = ends(@engine.history.sites[id].name, @engine.history.sites[feed.from].name)
      wires[names] = feed.capacity
      expect site.served.load == @versions[version].load_on(names.0, names.1)
    }

    expect wires == @versions[version].wires
  }
}

test "racing crews get the model's answers" (seed: u32) {
  var world = World(seed)
  for _ in 0..60 { _ = world.race_one_crew() }
  world.expect_every_version()
}

test "a long race meets every kind of collision" {
  set_time_limit(120s)
  var world = World(1), found = List<Problem>()
  for _ in 0..5000 {
    if world.race_one_crew() is some(refusal) { found.push(refusal.problem) }
  }

  expect found.any(problem => problem is :wire_clash(_))
  expect found.any(problem => problem is :loop(_))
  expect found.any(problem => problem is :tie(_))
  expect found.any(problem => problem is :stranded(_))
  expect found.any(problem => problem is :overload(_))
}
