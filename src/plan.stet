// A transaction's edits in terms of ids, ready to be laid over any version of the network.
import ./history { History }
import ./network { Kind, Network, SiteId, Wire }
import ./survey { Change, Fault, Survey }
import ./transaction { Ends, Transaction }

pub data Plan {
  change: Change = Change {},
  new_names: List<Text> = [],
  // Homes from which the crew took a wire, while leaving them another.
  kept_homes: Set<SiteId> = Set(),
}

pub fn Plan.new(history: History, transaction: Transaction) -> Plan {
  var plan = Plan {}, new_ids = Map<Text, SiteId>()
  for name, kind in transaction.sites {
    // If another crew has added the very same site, it's one site.
    if history.id_at(name, history.latest()) is some(id) and history.sites[id].kind == kind {
      continue
    }

    new_ids[name] = history.sites.size + plan.new_names.size
    plan.new_names.push(name)
    plan.change.new_sites.push(kind)
  }

  var with_new_wire = Set<SiteId>(), with_lost_wire = Set<SiteId>()
  for ends, capacity in transaction.wires {
    ids = [id_of(history, new_ids, ends.a), id_of(history, new_ids, ends.b)]
    plan.change.wires[Wire.between(ids[0], ids[1])] = capacity
    if capacity is none { with_lost_wire.extend(ids) } else { with_new_wire.extend(ids) }
  }

  for id in with_lost_wire {
    site = history.sites[id]
    if site.kind is not :home(_) { continue }
    has_wire = with_new_wire.has(id) or site.neighbors.any(neighbor => {
      transaction.capacity(history, Ends(site.name, history.sites[neighbor].name)) is not none
    })

    if has_wire { plan.kept_homes.add(id) }
  }

  plan
}

fn id_of(history: History, new_ids: Map<Text, SiteId>, name: Str) -> SiteId {
  new_ids.get(name)
    else history.id_at(name, history.latest())
    else panic("a transaction only wires sites that it can see")
}

pub fn Plan.name_of(self, history: History, id: SiteId) -> Str {
  if id < history.sites.size { history.sites[id].name } else { @new_names[id - history.sites.size] }
}

// Returns what's wrong with the network that a survey of this plan describes: a loop first, then a
// stranded home, and last an overload.
pub fn Plan.fault(self, survey: Survey) -> Fault? {
  fault = survey.fault()
  if fault is none | some(:overload(_)) {
    for home in @kept_homes {
      if not survey.sites[home].is_wired() { return :stranded(home) }
    }
  }

  fault
}

// Whether a surveyed home has no supply, though it's wired or the crew meant it to be.
pub fn Plan.strands(self, survey: Survey, home: SiteId) -> Bool {
  (survey.sites[home].is_wired() or @kept_homes.has(home)) and survey.supply_path(home) is none
}
