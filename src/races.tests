// Random crews race each other, and every answer of the engine is compared with the model's.
import random
import ./crew_model { CrewModel, Trouble, trouble_of }
import ./diagnosis { Problem }
import ./engine { Engine }
import ./model { Model, ends }
import ./network { Kind }
import ./transaction { Edit, Ends, Transaction }
import ./view { View }

// The last two aren't on the first map, so several crews may add them, and not all alike.
const sites: List<(Text, Kind)> = [
  ("T1", :transformer(none)),
  ("T2", :transformer(none)),
  ("P1", :pole),
  ("P2", :pole),
  ("P3", :pole),
  ("H0", :home(0)),
  ("H1", :home(1)),
  ("H2", :home(2)),
  ("P4", :pole),
  ("H3", :home(3)),
]

// A transaction, and what the model makes of it.
data Crew { transaction: Transaction, model: CrewModel }

type World {
  engine: Engine,
  versions: List<Model>,
  rng: random.Rng,
  changes_sites: Bool,             // Whether random crews change sites, as well as wires.
  collisions: List<Problem> = [],  // Those of plans that were sound alone.
}

fn World.new(seed: u32, changes_sites: Bool = false) -> World {
  var world = World { engine: Engine(), versions: [Model {}], rng: random.new(seed), changes_sites }
  var first = world.begin(0)
  for (name, kind) in sites[..sites.size - 2] { world.apply(edit first, :add_site(name, kind)) }
  expect world.commit(first).is_empty()
  world
}

fn World.begin(self, version: Int) -> Crew {
  Crew { transaction: Transaction("crew", version), model: CrewModel(@versions, version) }
}

fn World.apply(self, edit crew: Crew, made: Edit) {
  crew.transaction.apply(@engine.history, made)
  crew.model.apply(@versions, made)
}

fn World.refresh(self, edit crew: Crew) {
  crew.transaction.refresh(@engine.history)
  crew.model.refresh(@versions)
  expect crew.transaction.snapshot == crew.model.version
}

// Removes a wire if the crew sees one, and otherwise adds it.
fn World.toggle(self, edit crew: Crew, a: Str, b: Str, capacity: Int) {
  is_there = crew.model.own.capacity(a, b) is not none
  @apply(
    edit crew,
    if is_there { :remove_wire(Ends(a, b)) } else { :add_wire(Ends(a, b), capacity) },
  )
}

// Changes one of the sites that the crew sees.
fn World.change_a_site(edit self, edit crew: Crew) {
  name = copy crew.model.own.kinds.key_at(@rng.below(crew.model.own.kinds.size))
  if crew.model.own.is_retired(name) { return }
  if @rng.below(16) == 0 {
    @retire(edit crew, name)
  } else if crew.model.own.is_home(name) {
    load = @rng.below(4)
    @apply(edit crew, :set_load(name, load))
  } else if crew.model.own.is_transformer(name) {
    rating: Int? = if @rng.below(4) == 0 { none } else { @rng.below(6) }
    @apply(edit crew, :set_rating(name, rating))
  }
}

// Removes the wires that the crew sees at a site, and then the site. If that's a new one whose name
// has been taken, the other site and its wires stay.
fn World.retire(self, edit crew: Crew, name: Str) {
  is_own = crew.model.owns(@versions, name)
  for neighbor in crew.model.own.neighbors(name) {
    if is_own and not crew.model.own_wires().has(ends(name, neighbor)) { continue }
    expect crew.transaction.retire(@engine.history, name) fails :still_wired(_)
    @apply(edit crew, :remove_wire(Ends(name, neighbor)))
  }

  @apply(edit crew, :retire(name))
}

// If a problem is a clash over a wire or a changed site, sets that as the snapshot has it.
fn World.settle(self, edit crew: Crew, problem: Problem) {
  line: Edit = match problem {
    :wire_clash(wire) => match crew.model.snapshot.capacity(wire.a, wire.b) {
      some(capacity) => :add_wire(wire, capacity)
      none => :remove_wire(wire)
    }
    :site_clash(name) => match crew.model.snapshot.kinds[name] {
      :home(load) => :set_load(name, load)
      :transformer(rating) => :set_rating(name, rating)
      :retired => :retire(name)
      :pole => panic("a pole is only changed by retiring it")
    }
    else => return
  }

  @apply(edit crew, line)
}

fn World.random_crew(edit self) -> Crew {
  var crew = @begin(max(1, @versions.size - 1 - @rng.below(5)))
  @make_random_edits(edit crew)
  crew
}

fn World.make_random_edits(edit self, edit crew: Crew) {
  for _ in 0..=@rng.below(3) {
    if @changes_sites and @rng.below(2) == 0 {
      @change_a_site(edit crew)
      continue
    }

    var a = copy sites[@rng.below(sites.size)].0, b = copy sites[@rng.below(sites.size)].0
    if @rng.below(3) == 0 and @rng.choice(crew.model.own.wires.keys()) is some(wire) {
      (a, b) = wire
    }

    is_at_retired = crew.model.own.is_retired(a) or crew.model.own.is_retired(b)
    if a == b or (is_at_retired and crew.model.own.capacity(a, b) is none) { continue }
    for (name, usual) in sites {
      if (name != a and name != b) or crew.model.own.kinds.has(name) { continue }
      kind: Kind = if @rng.below(4) == 0 { :home(1) } else { usual }
      @apply(edit crew, :add_site(name, kind))
    }

    capacity = @rng.below(6)
    @toggle(edit crew, a, b, capacity)
  }
}

// A stranded home's old path may lead to a transformer that has been retired since.
fn was_transformer(model: Model, site: Str) -> Bool {
  model.is_transformer(site) or (model.is_retired(site) and sites.has((site, :transformer(none))))
}

fn expect_real(problem: Problem, merged: Model) {
  match problem {
    :retired_end(wire, site) => expect merged.ends_at_retired(wire.a, wire.b, site)
    :loop(path) => {
      expect merged.is_wired_along(path) and path[0] == path[path.size - 1]
      expect path.size > 3 and Set.of(path).size == path.size - 1
    }
    :tie(path) => expect merged.supply_paths(path[0]).has(path)
      and merged.is_transformer(path[0])
      and path.size > 1
    :stranded(broken) => {
      path = broken.sites
      expect merged.is_home(path[0]) and merged.supply_paths(path[0]).is_empty()
      expect was_transformer(merged, path[path.size - 1]) and not broken.gaps.is_empty()
      for i in 1..path.size {
        expect broken.gaps.has(i - 1) == (merged.capacity(path[i - 1], path[i]) is none)
      }
    }
    :dead_end(home, site) => expect merged.is_home(home)
      and merged.capacity(home, site) is not none
      and merged.supply_paths(home).is_empty()
    :overload(overload) => {
      [.., a, b] = overload.path else panic("a path has a wire")
      expect merged.supply_paths(b) == [overload.path.reversed()]
      expect overload.load == merged.load_on(a, b) and overload.capacity == merged.capacity(a, b)
      expect overload.load > overload.capacity
    }
    :over_rating(name, load, rating) => {
      expect merged.kinds[name] == :transformer(rating)
      expect load == merged.supply_of(name) and load > rating
    }
    :wire_clash(_) | :name_clash(_) | :site_clash(_) => panic("these crews don't clash")
  }
}

fn World.check(edit self, edit crew: Crew) -> Problem? {
  own_problem = @engine.check(edit crew.transaction)
  model = crew.model
  troubles = model.troubles(@versions, model.version)
  expect own_problem.map(problem => trouble_of(problem)) == troubles.first()
  cuts_off_kept_home =
    model.own.kinds.any((site, _) => not model.own.has_wire(site) and model.keeps(site))
  if model.carried_sites.is_empty() and model.carried_wires.is_empty() and not cuts_off_kept_home {
    expect (own_problem is none) == model.own.is_valid()
  }

  if own_problem is some(problem) {
    expect model.would_have(@versions, problem, model.version)
    if trouble_of(problem) != :clash { expect_real(problem, model.own) }
    crew.model.note_report(problem)
  }

  own_problem
}

// Checks and commits a plan, and returns every kind of problem that the model finds with it.
fn World.commit(edit self, take crew: Crew) -> List<Trouble> {
  own_problem = @check(edit crew)
  head = copy @versions[@versions.size - 1]
  merged = crew.model.laid_over(head)
  troubles = crew.model.troubles(@versions, @versions.size - 1)
  match @engine.commit(crew.transaction) {
    :committed(version, _) => {
      expect version == @versions.size and troubles.is_empty() and crew.model.fits(head)
      expect merged != head
      @versions.push(merged)
    }
    :unchanged => expect troubles.is_empty() and merged == head
    :refused(refusal) => {
      expect trouble_of(refusal.problem) == troubles.first()
      if troubles[0] != :clash {
        expect not crew.model.fits(head)
        expect_real(refusal.problem, merged)
      }

      expect refusal.culprit == crew.model.culprit(@versions, refusal.problem)
      if own_problem is none { @collisions.push(refusal.problem) }
    }
  }

  troubles
}

fn World.race_one_crew(edit self) { _ = @commit(@random_crew()) }

// A crew refreshes up to three times, and may check, settle and edit after each, while other crews
// commit.
fn World.race_a_refreshing_crew(edit self) -> List<Trouble> {
  var crew = @random_crew()
  for _ in 0..=@rng.below(3) {
    @refresh(edit crew)
    for _ in 0..@rng.below(3) {
      if @check(edit crew) is some(problem) and @rng.below(4) > 0 { @settle(edit crew, problem) }
    }

    if @rng.below(2) == 0 { @make_random_edits(edit crew) }
    for _ in 0..@rng.below(3) { @race_one_crew() }
  }

  @commit(crew)
}

fn World.expect_every_version(edit self) {
  expect @engine.history.latest() == @versions.size - 1
  var view = View()
  for _ in @versions {
    version = @rng.below(@versions.size)
    view.move_to(@engine.history, version)
    var wires = Map<(Text, Text), Int>()
    for id, site in view.network.sites {
      record = @engine.history.sites[id]
      kind: Kind? = if record.added_in <= version { site.kind } else { none }
      expect kind == @versions[version].kinds.get(record.name)
      feed = site.feed else continue
      names = ends(@engine.history.sites[id].name, @engine.history.sites[feed.from].name)
      wires[names] = feed.capacity
      expect site.served.load == @versions[version].load_on(names.0, names.1)
    }

    expect wires == @versions[version].wires
  }
}

test "racing crews get the model's answers" (seed: u32) {
  var world = World(seed)
  for _ in 0..60 { world.race_one_crew() }
  world.expect_every_version()
}

test "crews that also change sites get the model's answers" (seed: u32) {
  var world = World(seed, changes_sites: true)
  for _ in 0..100 { world.race_one_crew() }
  world.expect_every_version()
}

test "crews that refresh get the model's answers" (seed: u32, changes_sites: Bool) {
  var world = World(seed, changes_sites)
  for _ in 0..30 { _ = world.race_a_refreshing_crew() }
  world.expect_every_version()
}

test "crews that refresh meet every kind of problem, and also commit" {
  set_time_limit(120s)
  var met = Set<Trouble?>()
  for seed in 0..100 {
    var world = World(u32(seed), changes_sites: true)
    for _ in 0..60 { met.add(world.race_a_refreshing_crew().first()) }
  }

  expect met.size == Trouble.all.size + 1
}

test "races that change sites meet every kind of collision over them" {
  set_time_limit(120s)
  var found = List<Problem>()
  for seed in 0..100 {
    var world = World(u32(seed), changes_sites: true)
    for _ in 0..200 { world.race_one_crew() }
    found.extend(world.collisions)
  }

  expect found.any(problem => problem is :name_clash(_))
  expect found.any(problem => problem is :site_clash(_))
  expect found.any(problem => problem is :retired_end(_, _))
  expect found.any(problem => problem is :over_rating(_, _, _))
  expect found.any(problem => problem is :overload(_))
}

test "a long race meets every kind of collision" {
  set_time_limit(120s)
  var world = World(1)
  for _ in 0..5000 { world.race_one_crew() }

  found = world.collisions
  expect found.any(problem => problem is :wire_clash(_))
  expect found.any(problem => problem is :loop(_))
  expect found.any(problem => problem is :tie(_))
  expect found.any(problem => problem is :stranded(_))
  expect found.any(problem => problem is :overload(_))
}

// Random plans seldom have several problems at once, so these are tried in every combination.
// On their map, T1 feeds P1 and P2. P1 feeds H1, and H2 is between P2 and P3.
const first_wires: List<(Text, Text, Int)> = [
  ("T1", "P1", 5),
  ("T1", "P2", 5),
  ("P1", "H1", 5),
  ("P2", "H2", 5),
  ("H2", "P3", 5),
]

const edits: List<(Text, Text, Int)> = [
  ("P2", "H2", 5),
  ("H2", "P3", 5),
  ("T2", "P3", 5),
  ("P1", "P2", 5),
  ("P1", "H1", 5),
  ("T1", "H1", 0),
]

// A crew on version 2 that makes those of the edits whose bits are set. The next bit rates T1, and
// the last retires T2.
fn World.crew_with(self, bits: Int) -> Crew {
  var crew = @begin(2)
  for at, (a, b, capacity) in edits {
    if ((bits >> at) & 1) == 1 { @toggle(edit crew, a, b, capacity) }
  }

  if ((bits >> edits.size) & 1) == 1 { @apply(edit crew, :set_rating("T1", 0)) }
  if ((bits >> edits.size) & 2) == 2 { @retire(edit crew, "T2") }
  crew
}

test "a plan with several problems is told the first" {
  set_time_limit(120s)
  var start = World(0), builder = start.begin(1), met = Set<(Trouble, Trouble)>()
  for (a, b, capacity) in first_wires { start.toggle(edit builder, a, b, capacity) }
  expect start.commit(builder).is_empty()
  for first in 0..1 << edits.size {
    var after_first = copy start
    if not after_first.commit(start.crew_with(first)).is_empty() { continue }
    for second in 0..4 << edits.size {
      var world = copy after_first
      troubles = world.commit(start.crew_with(second))
      for i in 1..troubles.size { met.add((troubles[0], troubles[i])) }
    }
  }

  expect met.size == 15  // That's every pair of the six kinds.
}

test "a refresh just before a commit doesn't change what becomes of any of those plans" {
  set_time_limit(120s)
  var start = World(0), builder = start.begin(1)
  for (a, b, capacity) in first_wires { start.toggle(edit builder, a, b, capacity) }
  expect start.commit(builder).is_empty()
  for first in 0..4 << edits.size {
    var after_first = copy start
    if not after_first.commit(start.crew_with(first)).is_empty() { continue }
    for second in 0..4 << edits.size {
      var plain = copy after_first, refreshed = copy after_first, crew = start.crew_with(second)
      troubles = plain.commit(crew)
      refreshed.refresh(edit crew)
      expect refreshed.commit(crew) == troubles and refreshed.versions == plain.versions
    }
  }
}
