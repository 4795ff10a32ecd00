// Explains a fault: which path is broken, and which other commit broke it.
import ./history { History, Version }
import ./network { Amount, Network, SiteId, Wire }
import ./plan { Plan }
import ./survey { Change, Fault, Survey }
import ./timeline { Reach, Timeline }
import ./view { View }
import ./wire_edits { Ends }

pub type Problem =
  | name_clash(Text)  // Another crew has added a different site of this name.
  | site_clash(Text)  // Another crew has changed this site too.
  | wire_clash(Ends)
  | retired_end(Ends, site: Text)
  | loop(List<Text>)
  | tie(List<Text>)
  | stranded(BrokenPath)
  | dead_end(home: Text, site: Text)  // An unwired home is wired to a site with no supply.
  | overload(Overload)
  | over_rating(transformer: Text, load: i128, rating: Amount)

// The path by which a home would have been supplied. Wire i, which joins sites i and i + 1, is a
// gap if it's no longer there.
pub data BrokenPath { sites: List<Text>, gaps: Set<Size> }

// `path` runs from the transformer, and ends with the overloaded wire.
pub data Overload { path: List<Text>, load: i128, capacity: Amount }

// `culprit` is the other crew's commit. It's none if the plan has the problem on its own snapshot.
pub data Refusal { problem: Problem, culprit: Version? }

// Returns why a plan can't be laid over `base`, which is the newest version, given their survey, or
// none if it can. `past` may be moved, to find the path that a stranded home would have had.
pub fn diagnose(
  history: History,
  plan: Plan,
  snapshot: Version,
  base: View,
  survey: Survey,
  edit past: View,
) -> Refusal? {
  claim (succeeds and result is none) == plan.fits(survey)

  fault = try find_fault(history, plan, base, survey)
  culprit = find_culprit(history, plan, fault, survey, snapshot, base.network)
  var planned: List<SiteId>? = none
  if culprit is some(version) and fault is :stranded(home) {
    past.move_to(history, version - 1)
    planned = supply_path(past.network, plan.change, home)
  }

  Refusal { problem: describe(history, plan, base, survey, fault, planned), culprit }
}

// Returns why a plan can't be laid over its own snapshot, given their survey, or none if it can.
pub fn own_problem(history: History, plan: Plan, snapshot: View, survey: Survey) -> Problem? {
  describe(history, plan, snapshot, survey, try find_fault(history, plan, snapshot, survey), none)
}

// Like `Plan.fault`, except that a stranded site is always a home.
fn find_fault(history: History, plan: Plan, base: View, survey: Survey) -> Fault? {
  claim (result is none) == plan.fits(survey)

  fault = try plan.fault(survey)
  if fault is :stranded(site) { :stranded(home_beyond(history, base, survey, site)) } else { fault }
}

// `planned` is the supply path that a stranded home would have had without the culprit.
fn describe(
  history: History,
  plan: Plan,
  base: View,
  survey: Survey,
  fault: Fault,
  take planned: List<SiteId>?,
) -> Problem {
  match fault {
    :retired_end(id) => {
      name = plan.name_of(history, id)
      other = wired_neighbor(history, plan.change, id, base.version)
      :retired_end(Ends(name, plan.name_of(history, other)), name)
    }
    :loop(path) => :loop(names(history, plan, path))
    :tie(path) => :tie(names(history, plan, path))
    :overload(site) => :overload(overload_at(history, plan, survey, site))
    :over_rating(id) => {
      site = survey.sites[id]
      :transformer(some(rating)) = site.kind else panic("an overloaded transformer has a rating")
      :over_rating(plan.name_of(history, id), site.served.load, rating)
    }
    :stranded(home) => stranding(history, plan, base.network, home, planned)
  }
}

// Follows a survey's lead to a stranded home, through sites that it didn't visit.
fn home_beyond(history: History, base: View, survey: Survey, start: SiteId) -> SiteId {
  if survey.sites[start].kind is :home(_) { return start }
  var id = start
  while base.network.sites[id].kind is not :home(_) {
    id = history.sites[id].neighbors.first_where(neighbor => {
      site = base.network.sites[neighbor]
      site.feed?.from == id and site.served.homes > 0 and not survey.sites.has(neighbor)
    }) else panic("a pole that serves homes feeds a site that does")
  }

  id
}

// Returns a site to which a wired one has a wire, once a change is laid over a version.
fn wired_neighbor(history: History, change: Change, id: SiteId, version: Version) -> SiteId {
  for wire, capacity in change.wires {
    if capacity is none { continue }
    if wire.low == id { return wire.high }
    if wire.high == id { return wire.low }
  }

  history.sites[id].neighbors.first_where(neighbor => {
    wire = Wire.between(id, neighbor)
    not change.wires.has(wire) and history.capacity_at(wire, version) is not none
  }) else panic("a wired site has a wire")
}

// Returns the commit since which the plan has had this fault, or none if it has it on its snapshot.
fn find_culprit(
  history: History,
  plan: Plan,
  fault: Fault,
  survey: Survey,
  snapshot: Version,
  newest: Network,
) -> Version? {
  if snapshot == history.latest() { return none }
  match fault {
    :retired_end(id) if plan.change.changed_sites.has(id) => {
      other = wired_neighbor(history, plan.change, id, history.latest())
      closed_by(history, plan.change, [id, other], snapshot)
    }
    :retired_end(id) => {
      (_, retirement) = history.kinds_since(id, snapshot).last() else panic("a site has a kind")
      if retirement.from > snapshot { retirement.from } else { none }
    }
    :loop(path) | :tie(path) => closed_by(history, plan.change, path, snapshot)
    :stranded(home) => since(snapshot, strandings(history, plan, home, snapshot, newest))
    :overload(site) => {
      wire = Wire.between(site, survey.path_from(site)[1])
      since(snapshot, overloads(history, plan.change, wire, snapshot, newest))
    }
    :over_rating(id) => since(snapshot, over_ratings(history, plan.change, id, snapshot, newest))
  }
}

// `has_fault` covers each version from the snapshot to the newest.
fn since(snapshot: Version, has_fault: [Bool]) -> Version? {
  if has_fault[0] { return none }
  has_fault.find_last_where(is_faulty => not is_faulty).map(last_sound => snapshot + last_sound + 1)
}

// The commit that added the last of a path's wires, unless the plan has them all on its snapshot.
fn closed_by(history: History, change: Change, path: [SiteId], snapshot: Version) -> Version? {
  var last_added = 0, is_own_fault = true
  for i in 1..path.size {
    wire = Wire.between(path[i - 1], path[i])
    if change.wires.has(wire) { continue }
    lifetime = history.lifetimes(wire).last() else panic("the path's wires are there")
    last_added = max(last_added, lifetime.from)
    if history.capacity_at(wire, snapshot) is none { is_own_fault = false }
  }

  if is_own_fault { none } else { last_added }
}

// For each version from the snapshot on, whether the plan would leave a home with no supply, though
// it's wired or the crew meant it to be.
fn strandings(
  history: History,
  plan: Plan,
  home: SiteId,
  snapshot: Version,
  newest: Network,
) -> List<Bool> {
  Timeline(history, newest, plan.change, snapshot, [home])
    .reach_of(home)
    .map(
      reach => not reach.has_transformer and (reach.totals.sites > 1 or plan.kept_homes.has(home))
    )
}

// For each version from the snapshot on, whether a wire would be too thin for the homes that depend
// on it. There may be loops and dead trees there, so this looks at what a cut would strand.
fn overloads(
  history: History,
  change: Change,
  wire: Wire,
  snapshot: Version,
  newest: Network,
) -> List<Bool> {
  var with_cut = copy change
  with_cut.wires[wire] = none
  timeline = Timeline(history, newest, with_cut, snapshot, [wire.low, wire.high])
  (low, high) = (timeline.reach_of(wire.low), timeline.reach_of(wire.high))
  List.filled_by(low.size, at => {
    capacity = if change.wires.get(wire) is some(planned) {
      planned
    } else {
      history.capacity_at(wire, snapshot + at)
    }

    capacity is some(amount) and load_between(low[at], high[at]) > amount
  })
}

// What a wire carries if it joins these two: the homes that have no supply without it.
fn load_between(one: Reach, other: Reach) -> i128 {
  if one.has_transformer == other.has_transformer { return 0 }
  if one.has_transformer { other.totals.load } else { one.totals.load }
}

// For each version from the snapshot on, whether a transformer's rating would be too low for the
// homes that depend on it.
fn over_ratings(
  history: History,
  change: Change,
  id: SiteId,
  snapshot: Version,
  newest: Network,
) -> List<Bool> {
  loads = Timeline(history, newest, change, snapshot, [id]).supply_of(id)
  List.filled_by(loads.size, at => {
    kind = if id < history.sites.size {
      change.changed_sites.get(id) else history.kind_at(id, snapshot + at)
    } else {
      change.new_sites[id - history.sites.size]
    }

    kind is :transformer(some(rating)) and loads[at] > rating
  })
}

fn gaps_in(path: [SiteId], network: Network, change: Change) -> Set<Size> {
  var gaps = Set<Size>()
  for i in 1..path.size {
    if change.capacity(network, Wire.between(path[i - 1], path[i])) is none { gaps.add(i - 1) }
  }

  gaps
}

fn supply_path(network: Network, change: Change, home: SiteId) -> List<SiteId>? {
  Survey(network, change, [home]).supply_path(home)
}

// Prefers the path that the crew planned on, and then the one that its plan cuts.
fn stranding(
  history: History,
  plan: Plan,
  network: Network,
  home: SiteId,
  take planned: List<SiteId>?,
) -> Problem {
  without_plan = Change { new_sites: plan.change.new_sites }
  if (planned else supply_path(network, without_plan, home)) is some(path) {
    gaps = gaps_in(path, network, plan.change)
    return :stranded(BrokenPath { sites: names(history, plan, path), gaps })
  }

  for wire, _ in plan.change.wires {
    if wire.low != home and wire.high != home { continue }
    other_end = if wire.low == home { wire.high } else { wire.low }
    return :dead_end(plan.name_of(history, home), plan.name_of(history, other_end))
  }

  panic("a stranded home that had no supply was wired by the plan")
}

fn overload_at(history: History, plan: Plan, survey: Survey, id: SiteId) -> Overload {
  site = survey.sites[id]
  feed = site.feed else panic("an overloaded site has a feed")
  path = names(history, plan, survey.path_from(id).reversed())
  Overload { path, load: site.served.load, capacity: feed.capacity }
}

fn names(history: History, plan: Plan, path: [SiteId]) -> List<Text> {
  path.map(id => copy plan.name_of(history, id))
}
