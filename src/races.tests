// Random crews race each other, and every answer of the engine is compared with the model's.
import random
import ./diagnosis { Problem, Refusal }
import ./engine { Engine }
import ./model { Model, ends }
import ./network { Kind }
import ./transaction { Ends, Transaction }
import ./view { View }

// The last two aren't on the first map, so several crews may add them, and not all alike.
const sites: List<(Text, Kind)> = [
  ("T1", :transformer(none)),
  ("T2", :transformer(none)),
  ("P1", :pole),
  ("P2", :pole),
  ("P3", :pole),
  ("H0", :home(0)),
  ("H1", :home(1)),
  ("H2", :home(2)),
  ("P4", :pole),
  ("H3", :home(3)),
]

// A transaction, and what the model makes of it.
data Crew {
  transaction: Transaction,
  snapshot: Model,
  own: Model,
  // The edits that have been through a refresh, and the versions that they were made on.
  carried_sites: Map<Text, Int> = Map(),
  carried_wires: Map<(Text, Text), Int> = Map(),
  // The new sites that it has changed since others added them alike, and when it added them.
  changed_new_sites: Map<Text, Int> = Map(),
  // The sites that had a wire before a refresh, or were protected, and from which the crew has
  // taken none since.
  left_wired: Set<Text> = Set(),
  // The homes that were kept as a clash was settled, and haven't been reported stranded since.
  protected: Set<Text> = Set(),
  told: List<Problem> = [],  // What `check` has reported on this snapshot.
}

type World {
  engine: Engine,
  versions: List<Model>,
  rng: random.Rng,
  changes_sites: Bool,             // Whether random crews change sites, as well as wires.
  collisions: List<Problem> = [],  // Those of plans that were sound alone.
}

fn World.new(seed: u32, changes_sites: Bool = false) -> World {
  var world = World { engine: Engine(), versions: [Model {}], rng: random.new(seed), changes_sites }
  var first = world.begin(0)
  for (name, kind) in sites[..sites.size - 2] { world.add_site(edit first, name, kind) }
  expect world.commit(first).is_empty()
  world
}

fn World.begin(self, version: Int) -> Crew {
  model = @versions[version]
  Crew { transaction: Transaction("crew", version), snapshot: model, own: model }
}

fn World.add_site(self, edit crew: Crew, name: Str, kind: Kind) {
  crew.transaction.add_site(@engine.history, name, kind)
  @set_kind(edit crew, name, kind)
}

// A site that's set as the snapshot has it is no longer an edit, unless that would hide a clash.
fn World.set_kind(self, edit crew: Crew, name: Str, kind: Kind) {
  if @shares(crew, name) and crew.carried_sites.swap_remove(name) is some(added_on) {
    crew.changed_new_sites[name] = added_on
  }

  crew.own.kinds[name] = kind
  if crew.snapshot.kinds.get(name) != kind or @shares(crew, name) { return }
  if @is_unreported(crew, :site_clash(name)) { return }
  is_settled = @would_have(crew, :site_clash(name), crew.transaction.snapshot)
  crew.carried_sites.swap_remove(name)
  if crew.changed_new_sites.swap_remove(name) is some(added_on) and not is_settled {
    crew.carried_sites[name] = added_on
  }
}

// Whether the snapshot has one of the crew's new sites, just as the crew does.
fn World.shares(self, crew: Crew, name: Str) -> Bool {
  crew.snapshot.kinds.has(name)
    and @adds(crew, name)
    and not @site_clashes(crew, name, crew.transaction.snapshot)
}

fn World.is_unreported(self, crew: Crew, clash: Problem) -> Bool {
  @would_have(crew, clash, crew.transaction.snapshot) and not crew.told.has(clash)
}

fn World.refresh(self, edit crew: Crew) {
  (before, newest) = (crew.transaction.snapshot, @versions.size - 1)
  if before < newest { crew.told.clear() }
  for name, _ in crew.own_sites() { _ = crew.carried_sites.get_or_insert(name, before) }
  for wire in crew.own_wires() { _ = crew.carried_wires.get_or_insert(wire, before) }
  crew.left_wired.extend(crew.own.kinds.keys().filter(name => crew.own.has_wire(name)))
  if before < newest {
    crew.left_wired.retain(name => not crew.own.is_retired(name))
  }

  crew.own = crew.laid_over(@versions[newest])
  crew.snapshot = @versions[newest]
  crew.transaction.refresh(@engine.history)
  expect crew.transaction.snapshot == newest
}

// Removes a wire if the crew sees one, and otherwise adds it.
fn World.toggle(self, edit crew: Crew, a: Str, b: Str, capacity: Int) {
  @set_wire(edit crew, a, b, if crew.own.capacity(a, b) is none { capacity } else { none })
}

fn World.set_wire(self, edit crew: Crew, a: Str, b: Str, capacity: Int?) {
  clash: Problem = :wire_clash(Ends(a, b))
  if @would_have(crew, clash, crew.transaction.snapshot)
      and (crew.told.has(clash) or capacity is not none) {
    for site in [a, b] {
      if crew.keeps(site) { crew.protected.add(site) }
    }
  }

  if capacity is some(amount) {
    crew.transaction.add_wire(@engine.history, Ends(a, b), amount)
  } else {
    crew.transaction.remove_wire(@engine.history, Ends(a, b))
    crew.left_wired.retain(name => name != a and name != b)
  }

  crew.own.set(a, b, capacity)
  if crew.own.capacity(a, b) == crew.snapshot.capacity(a, b)
      and not @is_unreported(crew, :wire_clash(Ends(a, b))) {
    crew.carried_wires.swap_remove(ends(a, b))
  }
}

// Changes one of the sites that the crew sees.
fn World.change_a_site(edit self, edit crew: Crew) {
  name = copy crew.own.kinds.key_at(@rng.below(crew.own.kinds.size))
  if crew.own.is_retired(name) { return }
  if @rng.below(16) == 0 {
    @retire(edit crew, name)
  } else if crew.own.is_home(name) {
    load = @rng.below(4)
    crew.transaction.set_load(@engine.history, name, load)
    @set_kind(edit crew, name, :home(load))
  } else if crew.own.is_transformer(name) {
    rating: Int? = if @rng.below(4) == 0 { none } else { @rng.below(6) }
    @rate(edit crew, name, rating)
  }
}

// Removes the wires that the crew sees at a site, and then the site. If that's a new one whose name
// has been taken, the other site and its wires stay.
fn World.retire(self, edit crew: Crew, name: Str) {
  is_new = @adds(crew, name) and not @shares(crew, name)
  for neighbor in crew.own.neighbors(name) {
    if is_new and not crew.own_wires().has(ends(name, neighbor)) { continue }
    expect crew.transaction.retire(@engine.history, name) fails :still_wired(_)
    @toggle(edit crew, name, neighbor, 0)
  }

  crew.transaction.retire(@engine.history, name)
  if not is_new { return @set_kind(edit crew, name, :retired) }
  crew.carried_sites.swap_remove(name)
  if crew.snapshot.kinds.get(name) is some(kind) {
    crew.own.kinds[name] = kind
  } else {
    crew.own.kinds.swap_remove(name)
  }
}

fn World.rate(self, edit crew: Crew, name: Str, rating: Int?) {
  crew.transaction.set_rating(@engine.history, name, rating)
  @set_kind(edit crew, name, :transformer(rating))
}

// If a problem is a clash over a wire or a changed site, sets that as the snapshot has it.
fn World.settle(self, edit crew: Crew, problem: Problem) {
  if problem is :wire_clash(wire) {
    @set_wire(edit crew, wire.a, wire.b, crew.snapshot.capacity(wire.a, wire.b))
  } else if problem is :site_clash(name) {
    kind = crew.snapshot.kinds[name]
    match kind {
      :home(load) => crew.transaction.set_load(@engine.history, name, load)
      :transformer(rating) => crew.transaction.set_rating(@engine.history, name, rating)
      :retired => crew.transaction.retire(@engine.history, name)
      :pole => panic("a pole is only changed by retiring it")
    }

    @set_kind(edit crew, name, kind)
  }
}

fn World.random_crew(edit self) -> Crew {
  var crew = @begin(max(1, @versions.size - 1 - @rng.below(5)))
  @make_random_edits(edit crew)
  crew
}

fn World.make_random_edits(edit self, edit crew: Crew) {
  for _ in 0..=@rng.below(3) {
    if @changes_sites and @rng.below(2) == 0 {
      @change_a_site(edit crew)
      continue
    }

    var a = copy sites[@rng.below(sites.size)].0, b = copy sites[@rng.below(sites.size)].0
    if @rng.below(3) == 0 and @rng.choice(crew.own.wires.keys()) is some(wire) { (a, b) = wire }
    is_at_retired = crew.own.is_retired(a) or crew.own.is_retired(b)
    if a == b or (is_at_retired and crew.own.capacity(a, b) is none) { continue }
    for (name, usual) in sites {
      if (name != a and name != b) or crew.own.kinds.has(name) { continue }
      kind: Kind = if @rng.below(4) == 0 { :home(1) } else { usual }
      @add_site(edit crew, name, kind)
    }

    capacity = @rng.below(6)
    @toggle(edit crew, a, b, capacity)
  }
}

fn differences(before: Model, after: Model) -> List<(Text, Text)> {
  (before.wires.keys() + after.wires.keys()).filter(
    wire => before.wires.get(wire) != after.wires.get(wire)
  )
}

// The sites that the crew has added or changed.
fn Crew.own_sites(self) -> Map<Text, Kind> {
  @own.kinds.filter((name, kind) => @snapshot.kinds.get(name) != kind or @carried_sites.has(name))
}

fn Crew.own_wires(self) -> List<(Text, Text)> {
  differences(@snapshot, @own) + @carried_wires.keys()
}

fn Crew.leaves_wired(self, site: Str) -> Bool {
  @own.has_wire(site) or @left_wired.has(site) or @protected.has(site)
}

fn Crew.keeps(self, site: Str) -> Bool {
  @own.is_home(site)
    and @leaves_wired(site)
    and @own_wires().any(((a, b)) => (a == site or b == site) and @own.capacity(a, b) is none)
}

// The version on which the crew first edited a site.
fn Crew.site_made_on(self, name: Str) -> Int { @carried_sites.get(name) else @transaction.snapshot }

// Whether a site that the crew sees is one that it added.
fn World.adds(self, crew: Crew, name: Str) -> Bool {
  not @versions[crew.site_made_on(name)].kinds.has(name)
}

fn Crew.laid_over(self, take model: Model) -> Model {
  for name, kind in @own_sites() { model.kinds[name] = kind }
  for (a, b) in @own_wires() { model.set(a, b, @own.capacity(a, b)) }
  model
}

// Whether the result is valid, and every home that both sides left wired is still wired.
fn Crew.fits(self, model: Model) -> Bool {
  merged = @laid_over(model)
  merged.is_valid() and merged.kinds.all((site, _) => {
    not merged.is_home(site)
      or merged.has_wire(site)
      or not model.has_wire(site)
      or not @leaves_wired(site)
  })
}

// The kinds of problem, in the order in which NOTES.md says that they're reported.
type Trouble = clash | retired_end | loop | stranding | overload | over_rating

fn trouble_of(problem: Problem) -> Trouble {
  match problem {
    :wire_clash(_) | :name_clash(_) | :site_clash(_) => :clash
    :retired_end(_, _) => :retired_end
    :loop(_) | :tie(_) => :loop
    :stranded(_) | :dead_end(_, _) => :stranding
    :overload(_) => :overload
    :over_rating(_, _, _) => :over_rating
  }
}

// Every kind of problem that the crew would have if `version` were the newest, in order.
fn World.troubles(self, crew: Crew, version: Int) -> List<Trouble> {
  model = @versions[version]
  merged = crew.laid_over(model)
  Trouble.all.filter(trouble => match trouble {
    :clash => crew.own_sites().any((name, _) => @site_clashes(crew, name, version))
      or crew.own_wires().any(((a, b)) => @was_changed(crew, a, b, version))
    :retired_end => merged.has_retired_end()
    :loop => merged.has_loop()
    :stranding => merged.kinds.any((site, _) => merged.is_home(site) and crew.strands(model, site))
    :overload => merged.has_overload()
    :over_rating => merged.has_over_rating()
  })
}

// Whether any commit since the crew edited a wire, up to `version`, changed it.
fn World.was_changed(self, crew: Crew, a: Str, b: Str, version: Int) -> Bool {
  newer = @versions[(crew.carried_wires.get(ends(a, b)) else crew.transaction.snapshot)..=version]
  newer.any(model => model.capacity(a, b) != newer[0].capacity(a, b))
}

// Whether any version since the crew edited a site, up to `version`, has it otherwise than the
// crew found it, or else added it.
fn World.site_clashes(self, crew: Crew, name: Str, version: Int) -> Bool {
  newer = @versions[crew.site_made_on(name)..=version]
  expected = newer[0].kinds.get(name) else crew.own.kinds[name]
  newer.any(model => model.kinds.get(name) is some(kind) and kind != expected)
}

fn is_wired_along(model: Model, path: [Text]) -> Bool {
  for i in 1..path.size {
    if model.capacity(path[i - 1], path[i]) is none { return false }
  }

  true
}

fn has_retired_end(model: Model, wire: Ends, site: Str) -> Bool {
  (site == wire.a or site == wire.b)
    and model.is_retired(site)
    and model.capacity(wire.a, wire.b) is not none
}

// A stranded home's old path may lead to a transformer that has been retired since.
fn was_transformer(model: Model, site: Str) -> Bool {
  model.is_transformer(site) or (model.is_retired(site) and sites.has((site, :transformer(none))))
}

fn expect_real(problem: Problem, merged: Model) {
  match problem {
    :retired_end(wire, site) => expect has_retired_end(merged, wire, site)
    :loop(path) => {
      expect is_wired_along(merged, path) and path[0] == path[path.size - 1]
      expect path.size > 3 and Set.of(path).size == path.size - 1
    }
    :tie(path) => expect merged.supply_paths(path[0]).has(path)
      and merged.is_transformer(path[0])
      and path.size > 1
    :stranded(broken) => {
      path = broken.sites
      expect merged.is_home(path[0]) and merged.supply_paths(path[0]).is_empty()
      expect was_transformer(merged, path[path.size - 1]) and not broken.gaps.is_empty()
      for i in 1..path.size {
        expect broken.gaps.has(i - 1) == (merged.capacity(path[i - 1], path[i]) is none)
      }
    }
    :dead_end(home, site) => expect merged.is_home(home)
      and merged.capacity(home, site) is not none
      and merged.supply_paths(home).is_empty()
    :overload(overload) => {
      [.., a, b] = overload.path else panic("a path has a wire")
      expect merged.supply_paths(b) == [overload.path.reversed()]
      expect overload.load == merged.load_on(a, b) and overload.capacity == merged.capacity(a, b)
      expect overload.load > overload.capacity
    }
    :over_rating(name, load, rating) => {
      expect merged.kinds[name] == :transformer(rating)
      expect load == merged.supply_of(name) and load > rating
    }
    :wire_clash(_) | :name_clash(_) | :site_clash(_) => panic("these crews don't clash")
  }
}

// Whether a home has no supply once the plan is laid over a model, though it still has a wire, or
// both sides left it one.
fn Crew.strands(self, model: Model, home: Str) -> Bool {
  merged = @laid_over(model)
  merged.supply_paths(home).is_empty()
    and (merged.has_wire(home) or (model.has_wire(home) and @leaves_wired(home)))
}

// Whether the crew would have had this very problem, if `version` had been the newest.
fn World.would_have(self, crew: Crew, problem: Problem, version: Int) -> Bool {
  model = @versions[version]
  match problem {
    :wire_clash(wire) => {
      crew.own_wires().has((wire.a, wire.b)) and @was_changed(crew, wire.a, wire.b, version)
    }
    :name_clash(name) => @adds(crew, name) and @site_clashes(crew, name, version)
    :site_clash(name) =>
      not @adds(crew, name) and crew.own_sites().has(name) and @site_clashes(crew, name, version)
    :retired_end(wire, site) => has_retired_end(crew.laid_over(model), wire, site)
    :loop(path) | :tie(path) => is_wired_along(crew.laid_over(model), path)
    :stranded(broken) => crew.strands(model, broken.sites[0])
    :dead_end(home, _) => crew.strands(model, home)
    :overload(overload) => {
      [.., a, b] = overload.path else panic("a path has a wire")
      crew.laid_over(model).is_overloaded(a, b)
    }
    :over_rating(name, _, _) => crew.laid_over(model).is_over_rating(name)
  }
}

// The commit that's named is the one since which the plan has had that problem. None is named if
// the plan has that problem on its snapshot, unless it's a clash.
fn World.expect_culprit(self, crew: Crew, refusal: Refusal) {
  snapshot = crew.transaction.snapshot
  if trouble_of(refusal.problem) != :clash and @would_have(crew, refusal.problem, snapshot) {
    expect refusal.culprit is none
    return
  }

  var since = @versions.size
  while @would_have(crew, refusal.problem, since - 1) { since -= 1 }
  expect since < @versions.size and refusal.culprit == since
}

fn stranded_home(problem: Problem) -> Text? {
  match problem {
    :stranded(broken) => broken.sites[0]
    :dead_end(home, _) => home
    else => none
  }
}

fn World.check(edit self, edit crew: Crew) -> Problem? {
  own_problem = @engine.check(edit crew.transaction)
  expect (own_problem is none) == @troubles(crew, crew.transaction.snapshot).is_empty()
  cuts_off_kept_home =
    crew.own.kinds.any((site, _) => not crew.own.has_wire(site) and crew.keeps(site))
  if crew.carried_sites.is_empty() and crew.carried_wires.is_empty() and not cuts_off_kept_home {
    expect (own_problem is none) == crew.own.is_valid()
  }

  if own_problem is some(problem) {
    expect trouble_of(problem) == @troubles(crew, crew.transaction.snapshot).first()
    expect @would_have(crew, problem, crew.transaction.snapshot)
    if trouble_of(problem) != :clash { expect_real(problem, crew.own) }
    crew.told.push(problem)
    if stranded_home(problem) is some(home) and crew.protected.swap_remove(home) {
      crew.left_wired.add(home)
    }
  }

  own_problem
}

// Checks and commits a plan, and returns every kind of problem that the model finds with it.
fn World.commit(edit self, take crew: Crew) -> List<Trouble> {
  own_problem = @check(edit crew)
  head = copy @versions[@versions.size - 1]
  merged = crew.laid_over(head)
  troubles = @troubles(crew, @versions.size - 1)
  match @engine.commit(crew.transaction) {
    :committed(version, _) => {
      expect version == @versions.size and troubles.is_empty() and crew.fits(head)
      expect merged != head
      @versions.push(merged)
    }
    :unchanged => expect troubles.is_empty() and merged == head
    :refused(refusal) => {
      expect trouble_of(refusal.problem) == troubles.first()
      if troubles[0] != :clash {
        expect not crew.fits(head)
        expect_real(refusal.problem, merged)
      }

      @expect_culprit(crew, refusal)
      if own_problem is none { @collisions.push(refusal.problem) }
    }
  }

  troubles
}

fn World.race_one_crew(edit self) { _ = @commit(@random_crew()) }

// A crew refreshes up to three times, and may check, settle and edit after each, while other crews
// commit.
fn World.race_a_refreshing_crew(edit self) -> List<Trouble> {
  var crew = @random_crew()
  for _ in 0..=@rng.below(3) {
    @refresh(edit crew)
    for _ in 0..@rng.below(3) {
      if @check(edit crew) is some(problem) and @rng.below(4) > 0 { @settle(edit crew, problem) }
    }

    if @rng.below(2) == 0 { @make_random_edits(edit crew) }
    for _ in 0..@rng.below(3) { @race_one_crew() }
  }

  @commit(crew)
}

fn World.expect_every_version(edit self) {
  expect @engine.history.latest() == @versions.size - 1
  var view = View()
  for _ in @versions {
    version = @rng.below(@versions.size)
    view.move_to(@engine.history, version)
    var wires = Map<(Text, Text), Int>()
    for id, site in view.network.sites {
      record = @engine.history.sites[id]
      kind: Kind? = if record.added_in <= version { site.kind } else { none }
      expect kind == @versions[version].kinds.get(record.name)
      feed = site.feed else continue
      names = ends(@engine.history.sites[id].name, @engine.history.sites[feed.from].name)
      wires[names] = feed.capacity
      expect site.served.load == @versions[version].load_on(names.0, names.1)
    }

    expect wires == @versions[version].wires
  }
}

test "racing crews get the model's answers" (seed: u32) {
  var world = World(seed)
  for _ in 0..60 { world.race_one_crew() }
  world.expect_every_version()
}

test "crews that also change sites get the model's answers" (seed: u32) {
  var world = World(seed, changes_sites: true)
  for _ in 0..100 { world.race_one_crew() }
  world.expect_every_version()
}

test "crews that refresh get the model's answers" (seed: u32, changes_sites: Bool) {
  var world = World(seed, changes_sites)
  for _ in 0..30 { _ = world.race_a_refreshing_crew() }
  world.expect_every_version()
}

test "crews that refresh meet every kind of problem, and also commit" {
  set_time_limit(120s)
  var met = Set<Trouble?>()
  for seed in 0..100 {
    var world = World(u32(seed), changes_sites: true)
    for _ in 0..60 { met.add(world.race_a_refreshing_crew().first()) }
  }

  expect met.size == Trouble.all.size + 1
}

test "races that change sites meet every kind of collision over them" {
  set_time_limit(120s)
  var found = List<Problem>()
  for seed in 0..100 {
    var world = World(u32(seed), changes_sites: true)
    for _ in 0..200 { world.race_one_crew() }
    found.extend(world.collisions)
  }

  expect found.any(problem => problem is :name_clash(_))
  expect found.any(problem => problem is :site_clash(_))
  expect found.any(problem => problem is :retired_end(_, _))
  expect found.any(problem => problem is :over_rating(_, _, _))
  expect found.any(problem => problem is :overload(_))
}

test "a long race meets every kind of collision" {
  set_time_limit(120s)
  var world = World(1)
  for _ in 0..5000 { world.race_one_crew() }

  found = world.collisions
  expect found.any(problem => problem is :wire_clash(_))
  expect found.any(problem => problem is :loop(_))
  expect found.any(problem => problem is :tie(_))
  expect found.any(problem => problem is :stranded(_))
  expect found.any(problem => problem is :overload(_))
}

// Random plans seldom have several problems at once, so these are tried in every combination.
// On their map, T1 feeds P1 and P2. P1 feeds H1, and H2 is between P2 and P3.
const first_wires: List<(Text, Text, Int)> = [
  ("T1", "P1", 5),
  ("T1", "P2", 5),
  ("P1", "H1", 5),
  ("P2", "H2", 5),
  ("H2", "P3", 5),
]

const edits: List<(Text, Text, Int)> = [
  ("P2", "H2", 5),
  ("H2", "P3", 5),
  ("T2", "P3", 5),
  ("P1", "P2", 5),
  ("P1", "H1", 5),
  ("T1", "H1", 0),
]

// A crew on version 2 that makes those of the edits whose bits are set. The next bit rates T1, and
// the last retires T2.
fn World.crew_with(self, bits: Int) -> Crew {
  var crew = @begin(2)
  for at, (a, b, capacity) in edits {
    if ((bits >> at) & 1) == 1 { @toggle(edit crew, a, b, capacity) }
  }

  if ((bits >> edits.size) & 1) == 1 { @rate(edit crew, "T1", 0) }
  if ((bits >> edits.size) & 2) == 2 { @retire(edit crew, "T2") }
  crew
}

test "a plan with several problems is told the first" {
  set_time_limit(120s)
  var start = World(0), builder = start.begin(1), met = Set<(Trouble, Trouble)>()
  for (a, b, capacity) in first_wires { start.toggle(edit builder, a, b, capacity) }
  expect start.commit(builder).is_empty()
  for first in 0..1 << edits.size {
    var after_first = copy start
    if not after_first.commit(start.crew_with(first)).is_empty() { continue }
    for second in 0..4 << edits.size {
      var world = copy after_first
      troubles = world.commit(start.crew_with(second))
      for i in 1..troubles.size { met.add((troubles[0], troubles[i])) }
    }
  }

  expect met.size == 15  // That's every pair of the six kinds.
}

test "a refresh just before a commit doesn't change what becomes of any of those plans" {
  set_time_limit(120s)
  var start = World(0), builder = start.begin(1)
  for (a, b, capacity) in first_wires { start.toggle(edit builder, a, b, capacity) }
  expect start.commit(builder).is_empty()
  for first in 0..4 << edits.size {
    var after_first = copy start
    if not after_first.commit(start.crew_with(first)).is_empty() { continue }
    for second in 0..4 << edits.size {
      var plain = copy after_first, refreshed = copy after_first, crew = start.crew_with(second)
      troubles = plain.commit(crew)
      refreshed.refresh(edit crew)
      expect refreshed.commit(crew) == troubles and refreshed.versions == plain.versions
    }
  }
}
