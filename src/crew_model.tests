// A slow model of one crew's plan, to be read against NOTES.md. It never calls the engine. Each
// function that needs other crews' commits is given `versions`, the whole map at every version.
import ./diagnosis { Problem }
import ./model { Model, ends }
import ./network { Kind }
import ./transaction { Edit }
import ./wire_edits { Ends }

pub data CrewModel {
  version: Int,
  snapshot: Model,  // The map at that version,
  own: Model,       // and the same with the crew's edits.
  // The edits that have been through a refresh, and the versions that they were made on.
  carried_sites: Map<Text, Int> = Map(),
  carried_wires: Map<(Text, Text), Int> = Map(),
  // The new sites that it has changed since others added them alike, and when it added them.
  changed_new_sites: Map<Text, Int> = Map(),
  // The sites that had a wire before a refresh, or were protected, and from which the crew has
  // taken none since.
  left_wired: Set<Text> = Set(),
  // The homes that were kept as a clash was settled, and haven't been reported stranded since.
  protected: Set<Text> = Set(),
  told: List<Problem> = [],  // What `check` has reported on this snapshot.
}

pub fn CrewModel.new(versions: [Model], version: Int) -> CrewModel {
  CrewModel { version, snapshot: versions[version], own: versions[version] }
}

// What each line does to the plan.

// The edit mustn't be a mistake.
pub fn CrewModel.apply(edit self, versions: [Model], made: Edit) {
  match made {
    :add_site(name, kind) => @set_kind(versions, name, kind)
    :set_load(name, load) => @set_kind(versions, name, :home(load))
    :set_rating(name, rating) => @set_kind(versions, name, :transformer(rating))
    :retire(name) if @owns(versions, name) => @give_up(name)
    :retire(name) => @set_kind(versions, name, :retired)
    :add_wire(wire, capacity) => @set_wire(versions, wire, capacity)
    :remove_wire(wire) => @set_wire(versions, wire, none)
  }
}

// A site that's set as the snapshot has it is no longer an edit, unless that would hide a clash.
fn CrewModel.set_kind(edit self, versions: [Model], name: Str, kind: Kind) {
  if @shares(versions, name) and @carried_sites.swap_remove(name) is some(added_on) {
    @changed_new_sites[name] = added_on
  }

  @own.kinds[name] = kind
  if @snapshot.kinds.get(name) != kind or @shares(versions, name) { return }
  if @is_unreported(versions, :site_clash(name)) { return }
  is_settled = @would_have(versions, :site_clash(name), @version)
  @carried_sites.swap_remove(name)
  if @changed_new_sites.swap_remove(name) is some(added_on) and not is_settled {
    @carried_sites[name] = added_on
  }
}

// A new site that's retired never existed. If its name was taken, the other site stays.
fn CrewModel.give_up(edit self, name: Str) {
  @carried_sites.swap_remove(name)
  if @snapshot.kinds.get(name) is some(kind) {
    @own.kinds[name] = kind
  } else {
    @own.kinds.swap_remove(name)
  }
}

// Settling a clash protects the kept homes at its ends, and so does a try at it.
fn CrewModel.set_wire(edit self, versions: [Model], wire: Ends, capacity: Int?) {
  (a, b) = (wire.a, wire.b)
  clash: Problem = :wire_clash(wire)
  if @would_have(versions, clash, @version) and (@told.has(clash) or capacity is not none) {
    for site in [a, b] {
      if @keeps(site) { @protected.add(site) }
    }
  }

  if capacity is none { @left_wired.retain(name => name != a and name != b) }
  @own.set(a, b, capacity)
  if capacity == @snapshot.capacity(a, b) and not @is_unreported(versions, clash) {
    @carried_wires.swap_remove(ends(a, b))
  }
}

pub fn CrewModel.refresh(edit self, versions: [Model]) {
  newest = versions.size - 1
  for name, _ in @own_sites() { _ = @carried_sites.get_or_insert(name, @version) }
  for wire in @own_wires() { _ = @carried_wires.get_or_insert(wire, @version) }
  @left_wired.extend(@own.kinds.keys().filter(name => @own.has_wire(name)))
  if @version < newest {
    @told.clear()
    @left_wired.retain(name => not @own.is_retired(name))
  }

  @own = @laid_over(versions[newest])
  @snapshot = versions[newest]
  @version = newest
}

// A report lets its clash be settled, or ends the protection of its stranded home.
pub fn CrewModel.note_report(edit self, problem: Problem) {
  @told.push(problem)
  if stranded_home(problem) is some(home) and @protected.swap_remove(home) { @left_wired.add(home) }
}

fn stranded_home(problem: Problem) -> Text? {
  match problem {
    :stranded(broken) => broken.sites[0]
    :dead_end(home, _) => home
    else => none
  }
}

// What the plan holds.

// The sites that the crew has added or changed.
fn CrewModel.own_sites(self) -> Map<Text, Kind> {
  @own.kinds.filter((name, kind) => @snapshot.kinds.get(name) != kind or @carried_sites.has(name))
}

pub fn CrewModel.own_wires(self) -> List<(Text, Text)> {
  differences(@snapshot, @own) + @carried_wires.keys()
}

fn differences(before: Model, after: Model) -> List<(Text, Text)> {
  (before.wires.keys() + after.wires.keys()).filter(
    wire => before.wires.get(wire) != after.wires.get(wire)
  )
}

pub fn CrewModel.laid_over(self, take model: Model) -> Model {
  for name, kind in @own_sites() { model.kinds[name] = kind }
  for (a, b) in @own_wires() { model.set(a, b, @own.capacity(a, b)) }
  model
}

// The version on which the crew first edited a site.
fn CrewModel.site_made_on(self, name: Str) -> Int { @carried_sites.get(name) else @version }

// Whether a site that the crew sees is one that it added.
fn CrewModel.adds(self, versions: [Model], name: Str) -> Bool {
  not versions[@site_made_on(name)].kinds.has(name)
}

// Whether the snapshot has one of the crew's new sites, just as the crew does.
fn CrewModel.shares(self, versions: [Model], name: Str) -> Bool {
  @snapshot.kinds.has(name)
    and @adds(versions, name)
    and not @clashes_at_site(versions, name, @version)
}

// Whether a site is a new one that's the crew's alone, even if its name has been taken.
pub fn CrewModel.owns(self, versions: [Model], name: Str) -> Bool {
  @adds(versions, name) and not @shares(versions, name)
}

fn CrewModel.leaves_wired(self, site: Str) -> Bool {
  @own.has_wire(site) or @left_wired.has(site) or @protected.has(site)
}

pub fn CrewModel.keeps(self, site: Str) -> Bool {
  @own.is_home(site)
    and @leaves_wired(site)
    and @own_wires().any(((a, b)) => (a == site or b == site) and @own.capacity(a, b) is none)
}

// What's wrong with the plan.

// Whether the result is valid, and every home that both sides left wired is still wired.
pub fn CrewModel.fits(self, model: Model) -> Bool {
  merged = @laid_over(model)
  merged.is_valid() and merged.kinds.all((site, _) => {
    not merged.is_home(site)
      or merged.has_wire(site)
      or not model.has_wire(site)
      or not @leaves_wired(site)
  })
}

// The kinds of problem, in the order in which NOTES.md says that they're reported.
pub type Trouble = clash | retired_end | loop | stranding | overload | over_rating

pub fn trouble_of(problem: Problem) -> Trouble {
  match problem {
    :name_clash(_) | :site_clash(_) | :wire_clash(_) => :clash
    :retired_end(_, _) => :retired_end
    :loop(_) | :tie(_) => :loop
    :stranded(_) | :dead_end(_, _) => :stranding
    :overload(_) => :overload
    :over_rating(_, _, _) => :over_rating
  }
}

// Every kind of problem that the crew would have if `newest` were the newest version, in order.
pub fn CrewModel.troubles(self, versions: [Model], newest: Int) -> List<Trouble> {
  model = versions[newest]
  merged = @laid_over(model)
  Trouble.all.filter(trouble => match trouble {
    :clash => @own_sites().any((name, _) => @clashes_at_site(versions, name, newest))
      or @own_wires().any(((a, b)) => @clashes_at_wire(versions, a, b, newest))
    :retired_end => merged.has_retired_end()
    :loop => merged.has_loop()
    :stranding => merged.kinds.any((site, _) => merged.is_home(site) and @strands(model, site))
    :overload => merged.has_overload()
    :over_rating => merged.has_over_rating()
  })
}

// Whether the crew would have this very problem, if `newest` were the newest version.
pub fn CrewModel.would_have(self, versions: [Model], problem: Problem, newest: Int) -> Bool {
  model = versions[newest]
  match problem {
    :name_clash(name) => @adds(versions, name) and @clashes_at_site(versions, name, newest)
    :site_clash(name) => not @adds(versions, name)
      and @own_sites().has(name)
      and @clashes_at_site(versions, name, newest)
    :wire_clash(wire) =>
      @own_wires().has((wire.a, wire.b)) and @clashes_at_wire(versions, wire.a, wire.b, newest)
    :retired_end(wire, site) => @laid_over(model).ends_at_retired(wire.a, wire.b, site)
    :loop(path) | :tie(path) => @laid_over(model).is_wired_along(path)
    :stranded(broken) => @strands(model, broken.sites[0])
    :dead_end(home, _) => @strands(model, home)
    :overload(overload) => {
      [.., a, b] = overload.path else panic("a path has a wire")
      @laid_over(model).is_overloaded(a, b)
    }
    :over_rating(name, _, _) => @laid_over(model).is_over_rating(name)
  }
}

// The commit that's named is the one since which the plan has had that problem. None is named if
// the plan has that problem on its snapshot, unless it's a clash.
pub fn CrewModel.culprit(self, versions: [Model], problem: Problem) -> Int? {
  if trouble_of(problem) != :clash and @would_have(versions, problem, @version) { return none }
  var since = versions.size
  while @would_have(versions, problem, since - 1) { since -= 1 }
  expect since < versions.size
  since
}

fn CrewModel.is_unreported(self, versions: [Model], clash: Problem) -> Bool {
  @would_have(versions, clash, @version) and not @told.has(clash)
}

// Whether any commit since the crew edited a wire, up to `newest`, changed it.
fn CrewModel.clashes_at_wire(self, versions: [Model], a: Str, b: Str, newest: Int) -> Bool {
  newer = versions[(@carried_wires.get(ends(a, b)) else @version)..=newest]
  newer.any(model => model.capacity(a, b) != newer[0].capacity(a, b))
}

// Whether any version since the crew edited a site, up to `newest`, has it otherwise than the
// crew found it, or else added it.
fn CrewModel.clashes_at_site(self, versions: [Model], name: Str, newest: Int) -> Bool {
  newer = versions[@site_made_on(name)..=newest]
  expected = newer[0].kinds.get(name) else @own.kinds[name]
  newer.any(model => model.kinds.get(name) is some(kind) and kind != expected)
}

// Whether a home has no supply once the plan is laid over a model, though it still has a wire, or
// both sides left it one.
fn CrewModel.strands(self, model: Model, home: Str) -> Bool {
  merged = @laid_over(model)
  merged.supply_paths(home).is_empty()
    and (merged.has_wire(home) or (model.has_wire(home) and @leaves_wired(home)))
}
