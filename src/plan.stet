// A transaction's edits in terms of ids, ready to be laid over any version of the network.
part proofs/plan

import ./committed {
  capacity_after, edited, edited_kind, kind_after, other_sites_stay, graph_after, other_wires_stay,
  sites_in,
}
import ./forest { graph_of }
import ./graph { Graph, same_wires_make_the_same_graph }
import ./history {
  Commit, History, NewSite, SiteEdit, only_known_sites_are_changed, WireEdit, fits,
  later_sites_have_no_wires,
}
import ./network { Amount, Kind, Network, SiteId, Wire }
import ./survey { Change, Fault, Survey }
import ./transaction { Transaction }
import ./wire_edits { is_at_an_edit }

pub data Plan {
  change: Change = Change {},
  new_names: List<Text> = [],
  // Homes from which the crew took a wire, while leaving them another.
  kept_homes: Set<SiteId> = Set(),
}

pub fn Plan.new(history: History, transaction: Transaction) -> Plan {
  // It has the same sites and wires as the commit that the transaction would make.
  claim if not transaction.has_name_clash(history) {
    stands_for(result.change, transaction.next_commit(history), history)
  }

  claim if not transaction.has_name_clash(history)
      and transaction.snapshot <= history.commits.size {
    every id: SiteId {
      result.kept_homes.has(id) == transaction.keeps_home(history, id)
    }
  }

  claim every home in result.kept_homes {
    any wire, _ in result.change.wires { wire.low == home or wire.high == home }
  }

  var plan = Plan {}
  new_ids = plan.add_sites(history, transaction)
  plan.change.changed_sites = changed_by_id(history, transaction)
  spec sites = sites_in(history.commits) + transaction.still_new(history)
  spec edits = transaction.wires.all()
  spec is_clear = not transaction.has_name_clash(history)

  var with_lost_wire = Set<SiteId>()
  for at in 0..transaction.wires.by_ends.size {
    invariant if is_clear { makes_edits(plan.change.wires, edits[..at], sites) }
    invariant if is_clear { lists_removals(with_lost_wire, history, edits[..at]) }
    invariant every id in with_lost_wire {
      any wire, _ in plan.change.wires { wire.low == id or wire.high == id }
    }

    (ends, capacity) =
      (transaction.wires.by_ends.key_at(at), transaction.wires.by_ends.value_at(at).value)
    ids = [id_of(history, new_ids, ends.a), id_of(history, new_ids, ends.b)]
    plan.change.wires[Wire.between(ids[0], ids[1])] = capacity
    if capacity is none { with_lost_wire.extend(ids) }
  }

  prove if is_clear {
    every id: SiteId {
      if transaction.keeps_home(history, id) { with_lost_wire.has(id) }
    }
  }

  plan.kept_homes = with_lost_wire
  plan.kept_homes.retain(id => transaction.keeps(history, id))
  plan
}

fn changed_by_id(history: History, transaction: Transaction) -> Map<SiteId, Kind> {
  spec edits = transaction.site_edits()
  claim makes_site_edits(result, edits, sites_in(history.commits))

  var changed = Map<SiteId, Kind>()
  for at in 0..transaction.changed_sites.size {
    invariant makes_site_edits(changed, edits[..at], sites_in(history.commits))

    name = transaction.changed_sites.key_at(at)
    id = history.id_at(name, history.latest())
      else panic("a transaction only changes sites that it can see")
    changed[id] = transaction.changed_sites.value_at(at).value
  }

  changed
}

// Numbers the transaction's sites on from the history's, and returns their ids.
fn Plan.add_sites(edit self, history: History, transaction: Transaction) -> Map<Text, SiteId> {
  proved require @new_names.is_empty(), @change.new_sites.is_empty()
  claim identical(@change.wires, old @change.wires), identical(@kept_homes, old @kept_homes)
  claim if not transaction.has_name_clash(history) {
    numbers(result, history, transaction.still_new(history))
      and @change.new_sites == transaction.still_new(history).map(site => site.kind)
  }

  // If another crew has added the very same site, it's one site.
  added = transaction.new_sites.filter(site => {
    id = history.id_at(site.name, history.latest()) else return true
    history.sites[id].added_as != site.kind
  })

  var new_ids = Map<Text, SiteId>()
  new_ids.reserve(added.size)
  spec wanted = added
  prove wanted.all_distinct(site => site.name)
  prove if not transaction.has_name_clash(history) { wanted == transaction.still_new(history) }
  for at, site in take added {
    invariant @change.new_sites == wanted[..at].map(done => done.kind)
    invariant if not transaction.has_name_clash(history) { numbers(new_ids, history, wanted[..at]) }

    new_ids[site.name] = history.sites.size + at
    @change.new_sites.push(site.kind)
    @new_names.push(take site.name)
  }

  new_ids
}

fn id_of(history: History, new_ids: Map<Text, SiteId>, name: Str) -> SiteId {
  new_ids.get(name)
    else history.id_at(name, history.latest())
    else panic("a transaction only wires sites that it can see")
}

pub fn Plan.name_of(self, history: History, id: SiteId) -> Str {
  if id < history.sites.size { history.sites[id].name } else { @new_names[id - history.sites.size] }
}

pub spec fn Plan.fits(self, survey: Survey) -> Bool {
  survey.is_sound()
    and every home in @kept_homes { survey.sites.get(home) is some(site) and site.is_wired() }
}

// Returns what's wrong with the network that a survey of this plan describes: a wire at a retired
// site first, then a loop, a stranded home, an overloaded wire, and last an overloaded transformer.
pub fn Plan.fault(self, survey: Survey) -> Fault? {
  claim (result is none) == @fits(survey)

  fault = survey.fault()
  if fault is none | some(:overload(_) | :over_rating(_)) {
    for home in @kept_homes {
      if not survey.sites[home].is_wired() { return :stranded(home) }
    }
  }

  fault
}
