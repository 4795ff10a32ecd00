// Explains a fault: which path is broken, and which other commit broke it.
import ./history { History, Version }
import ./network { Amount, Network, SiteId, Wire }
import ./plan { Plan }
import ./survey { Change, Fault, Survey }
import ./transaction { Ends }
import ./view { View }

pub type Problem =
  | wire_clash(Ends)
  | site_clash(Text)
  | loop(List<Text>)
  | tie(List<Text>)
  | stranded(BrokenPath)
  | dead_end(home: Text, site: Text)  // An unwired home is wired to a site with no supply.
  | overload(Overload)

// The path by which a home would have been supplied. Wire i, which joins sites i and i + 1, is a
// gap if it's no longer there.
pub data BrokenPath { sites: List<Text>, gaps: Set<Size> }

// `path` runs from the transformer, and ends with the overloaded wire.
pub data Overload { path: List<Text>, load: i128, capacity: Amount }

// `culprit` is the other crew's commit. It's none if the plan has the problem on its own snapshot.
pub data Refusal { problem: Problem, culprit: Version? }

// Returns why a plan can't be laid over `base`, given their survey, or none if it can. The search
// for a culprit moves `past` among the versions between the snapshot and `base`.
pub fn diagnose(
  history: History,
  plan: Plan,
  snapshot: Version,
  base: View,
  survey: Survey,
  edit past: View,
) -> Refusal? {
  claim (succeeds and result is none) == plan.fits(survey)

  fault = try find_fault(history, plan, base, survey)
  culprit = find_culprit(history, plan, fault, survey, snapshot, base.version, edit past)
  var planned: List<SiteId>? = none
  if culprit is not none and fault is :stranded(home) {
    planned = supply_path(past.network, plan.change, home)
  }

  Refusal { problem: describe(history, plan, base, survey, fault, planned), culprit }
}

// Returns why a plan can't be laid over its own snapshot, given their survey, or none if it can.
pub fn own_problem(history: History, plan: Plan, snapshot: View, survey: Survey) -> Problem? {
  describe(history, plan, snapshot, survey, try find_fault(history, plan, snapshot, survey), none)
}

// Like `Plan.fault`, except that a stranded site is always a home.
fn find_fault(history: History, plan: Plan, base: View, survey: Survey) -> Fault? {
  claim (result is none) == plan.fits(survey)

  fault = try plan.fault(survey)
  if fault is :stranded(site) { :stranded(home_beyond(history, base, survey, site)) } else { fault }
}

// `planned` is the supply path that a stranded home would have had without the culprit.
fn describe(
  history: History,
  plan: Plan,
  base: View,
  survey: Survey,
  fault: Fault,
  take planned: List<SiteId>?,
) -> Problem {
  match fault {
    :loop(path) => :loop(names(history, plan, path))
    :tie(path) => :tie(names(history, plan, path))
    :overload(site) => :overload(overload_at(history, plan, survey, site))
    :stranded(home) => stranding(history, plan, base.network, home, planned)
  }
}

// Follows a survey's lead to a stranded home, through sites that it didn't visit.
fn home_beyond(history: History, base: View, survey: Survey, start: SiteId) -> SiteId {
  if survey.sites[start].kind is :home(_) { return start }
  var id = start
  while base.network.sites[id].kind is not :home(_) {
    id = history.sites[id].neighbors.first_where(neighbor => {
      site = base.network.sites[neighbor]
      site.feed?.from == id and site.served.homes > 0 and not survey.sites.has(neighbor)
    }) else panic("a pole that serves homes feeds a site that does")
  }

  id
}

// Returns the commit since which the plan has had this fault, and leaves `past` just before it.
fn find_culprit(
  history: History,
  plan: Plan,
  fault: Fault,
  survey: Survey,
  snapshot: Version,
  latest: Version,
  edit past: View,
) -> Version? {
  if snapshot == latest { return none }
  past.move_to(history, snapshot)
  if has_fault(past.network, plan, fault, survey) { return none }

  // A bisection could land on a commit that a later one undid.
  var culprit = latest
  loop {
    past.move_to(history, culprit - 1)
    if not has_fault(past.network, plan, fault, survey) { return culprit }
    culprit -= 1
  }
}

// Whether the plan, laid over another network, has the fault that `found_by` found.
fn has_fault(network: Network, plan: Plan, fault: Fault, found_by: Survey) -> Bool {
  match fault {
    :loop(path) | :tie(path) => gaps_in(path, network, plan.change).is_empty()
    :stranded(home) => plan.strands(Survey(network, plan.change, [home]), home)
    :overload(site) => overloads(network, plan.change, site, found_by.path_from(site)[1])
  }
}

// Whether a wire is too thin for the homes that depend on it. The changed network may have loops
// and dead trees, where a survey's totals aren't loads, so this looks at what a cut would strand.
fn overloads(network: Network, change: Change, a: SiteId, b: SiteId) -> Bool {
  wire = Wire.between(a, b)
  capacity = change.capacity(network, wire) else return false
  var with_cut = copy change
  with_cut.wires[wire] = none
  survey = Survey(network, with_cut)
  (first, second) = (survey.root_of(a), survey.root_of(b))
  (live, dead) = if first.kind is :transformer { (first, second) } else { (second, first) }
  live.kind is :transformer and dead.kind is not :transformer and dead.served.load > capacity
}

fn gaps_in(path: [SiteId], network: Network, change: Change) -> Set<Size> {
  var gaps = Set<Size>()
  for i in 1..path.size {
    if change.capacity(network, Wire.between(path[i - 1], path[i])) is none { gaps.add(i - 1) }
  }

  gaps
}

fn supply_path(network: Network, change: Change, home: SiteId) -> List<SiteId>? {
  Survey(network, change, [home]).supply_path(home)
}

// Prefers the path that the crew planned on, and then the one that its plan cuts.
fn stranding(
  history: History,
  plan: Plan,
  network: Network,
  home: SiteId,
  take planned: List<SiteId>?,
) -> Problem {
  without_plan = Change { new_sites: plan.change.new_sites }
  if (planned else supply_path(network, without_plan, home)) is some(path) {
    gaps = gaps_in(path, network, plan.change)
    return :stranded(BrokenPath { sites: names(history, plan, path), gaps })
  }

  for wire, _ in plan.change.wires {
    if wire.low != home and wire.high != home { continue }
    other_end = if wire.low == home { wire.high } else { wire.low }
    return :dead_end(plan.name_of(history, home), plan.name_of(history, other_end))
  }

  panic("a stranded home that had no supply was wired by the plan")
}

fn overload_at(history: History, plan: Plan, survey: Survey, id: SiteId) -> Overload {
  site = survey.sites[id]
  feed = site.feed else panic("an overloaded site has a feed")
  path = names(history, plan, survey.path_from(id).reversed())
  Overload { path, load: site.served.load, capacity: feed.capacity }
}

fn names(history: History, plan: Plan, path: [SiteId]) -> List<Text> {
  path.map(id => copy plan.name_of(history, id))
}
