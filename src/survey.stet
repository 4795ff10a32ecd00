// Works out what a change would do to a network, without making it.
//
// Only the supply paths above the changed wires and sites are visited. Whatever hangs off those
// paths keeps its shape, so its totals stand in for it.
part proofs/survey_gathering, proofs/survey_spreading, proofs/survey_totals

import ./forest {
  Forest, capacity_in, feed_capacity, feeds_go_one_way, graph_of, is_forest,
  valid_just_if_each_site_is_sound, wired_just_if_not_alone,
}
import ./graph { Graph, Walk, same_wires_make_the_same_graph }
import ./network {
  Amount, Feed, Kind, Measure, Network, Site, SiteId, Wire, excess_at, own_share, patched,
  share_for, total, wire_between,
}

// New sites are numbered on from the network's last. A wire with no capacity is removed.
pub data Change {
  new_sites: List<Kind> = [],
  changed_sites: Map<SiteId, Kind> = Map(),
  wires: Map<Wire, Amount?> = Map(),
}

pub type Fault =
  | retired_end(SiteId)  // A retired site that has a wire.
  | loop(List<SiteId>)   // A path that ends where it began.
  | tie(List<SiteId>)    // A path from one transformer to another.
  | stranded(SiteId)     // A home with no supply, or a dead pole with homes beyond the survey.
  | overload(SiteId)     // The site whose feed carries too much.
  | over_rating(SiteId)  // The transformer that supplies too much.

pub type Survey {
  pub readonly sites: Map<SiteId, Site>,  // As they'd be after the change, each after its feeder.
  closing_wire: Wire?,  // One that was left out, since its ends were joined or supplied already.
}

data Link { to: SiteId, capacity: Amount }

// A site that has been cut loose from the other affected ones, and the wires that will join them.
data Loose { site: Site, links: List<Link> = [] }

// Returns a wire's capacity once the change is made to a network, or none if it isn't there then.
pub fn Change.capacity(self, network: Network, wire: Wire) -> Amount? {
  if @wires.get(wire) is some(capacity) { capacity } else { network.capacity(wire) }
}

// The network that the change would leave, whether or not it's valid.
pub spec fn Change.graph(self, network: Network) -> Graph {
  opaque

  spec before = network.sites.map(site => site.kind) + @new_sites
  claim result.kinds.size == before.size
  claim every id in 0..before.size { result.kinds[id] == @kind_of(id, before[id]) }
  claim every a in 0..result.kinds.size {
    every b in 0..result.kinds.size { result.capacity(a, b) == @capacity_between(network, a, b) }
  }

  kinds = network.sites.map(site => site.kind) + @new_sites
  changed = range_list(0, kinds.size).map(id => @kind_of(id, kinds[id]))
  Graph.of(changed, (a, b) => @capacity_between(network, a, b))
}

pub spec fn Change.kind_of(self, id: Int, before: Kind) -> Kind {
  @changed_sites.get(id) else before
}

pub spec fn Change.capacity_between(self, network: Network, a: Int, b: Int) -> Amount? {
  if wire_between(a, b) is some(wire) and @wires.get(wire) is some(capacity) { return capacity }
  capacity_in(network.sites, a, b)
}

pub spec fn Change.touches(self, a: Int, b: Int) -> Bool {
  wire_between(a, b) is some(wire) and @wires.has(wire)
}

// The survey also covers the paths above the sites in `focus`, so that it can be asked about them.
pub fn Survey.new(network: Network, change: Change, focus: [SiteId] = []) -> Survey {
  spec graph = change.graph(network)

  // The survey finds a fault just if the whole changed network isn't valid.
  claim result.is_sound() == graph.is_valid()

  // Otherwise its sites are a patch that makes exactly this change.
  claim if graph.is_valid() and change.new_sites.is_empty() {
    graph_of(patched(network.sites, result.sites)) == graph
  }

  claim if graph.is_valid() {
    every id, site in result.sites { site.is_wired() == graph.has_wire(id) }
  }

  claim every wire, _ in change.wires { result.sites.has(wire.low) and result.sites.has(wire.high) }

  spec forest = starting_point(network, change)
  var affected = gather(network, change, focus)
  cut_loose(edit affected, network, change)
  link_up(edit affected, network, change)
  var survey = Survey.of_trees(affected, proof_only(graph))
  spec grown = survey.sites
  prove are_regrown(grown, affected, forest)
  proof grown_sites_count_themselves(grown, affected, forest)
  survey.add_up()
  prove include_the_change(affected, change)
  prove every id, _ in affected { survey.sites.has(id) }

  proof if survey.closing_wire is none {
    sites = survey.sites
    whole = patched(forest.sites, sites)
    prove every id: SiteId {
      rank(sites, id) == rank(grown, id) and feeder_of(sites, id) == feeder_of(grown, id)
    }

    prove are_trees(sites, graph)
    prove every id in 0..whole.size {
      every measure: Measure { excess_at(whole, id, measure) == 0 }
    } by {
      totals_add_up(sites, grown, affected, forest, Size(id), measure)
    }

    patch_has_the_changed_wires(sites, affected, network, change)
    the_patch_decides(sites, network, change)
  }

  survey
}

pub spec fn Survey.is_sound(self) -> Bool {
  @closing_wire is none and every _, site in @sites { not is_at_fault(site) }
}

spec fn is_at_fault(site: Site) -> Bool {
  site.is_retired_but_wired()
    or site.strands_homes()
    or site.is_overloaded()
    or site.exceeds_rating()
}

// Returns the sites on the paths above the changed wires, the changed sites and the focus.
fn gather(network: Network, change: Change, focus: [SiteId]) -> Map<SiteId, Loose> {
  spec forest = starting_point(network, change)
  claim are_gathered(result, forest), include_the_change(result, change)
  claim have_their_kinds(result, change.graph(network))

  var affected = Map<SiteId, Loose>()
  for wire, _ in change.wires {
    invariant every done, _ in change.wires {
      _rest.has(done) or (affected.has(done.low) and affected.has(done.high))
    }

    add_path(edit affected, network, change, wire.low)
    add_path(edit affected, network, change, wire.high)
  }

  for id, _ in change.changed_sites { add_path(edit affected, network, change, id) }

  for id in focus { add_path(edit affected, network, change, id) }

  affected
}

// Adds the sites from `start` up to its root, each as the kind that the change leaves it.
fn add_path(edit affected: Map<SiteId, Loose>, network: Network, change: Change, start: SiteId) {
  spec forest = starting_point(network, change)
  spec graph = change.graph(network)
  proved require are_gathered(affected, forest), have_their_kinds(affected, graph)
  claim are_gathered(affected, forest), have_their_kinds(affected, graph)
  claim affected.has(start), every id, _ in old affected { affected.has(id) }

  var id = start
  while not affected.has(id) {
    invariant are_loose(affected, forest), are_untouched(affected, forest)
    invariant have_their_kinds(affected, graph)
    invariant id == start or affected.has(start),
      every other, _ in old affected { affected.has(other) }
    invariant every other, _ in affected {
      if forest.sites[other].feed is some(feed) { feed.from == id or affected.has(feed.from) }
    }

    var site = network.sites.get(id) else Site.unwired(change.new_sites[id - network.sites.size])
    if change.changed_sites.get(id) is some(kind) { site = site.as_kind(kind) }
    affected[id] = Loose { site: Site { ..site, feed: none } }
    feed = site.feed else return
    id = feed.from
  }
}

// Takes each affected site's totals off its feeder's.
fn cut_loose(edit affected: Map<SiteId, Loose>, network: Network, change: Change) {
  spec forest = starting_point(network, change)
  spec graph = change.graph(network)
  proved require are_gathered(affected, forest), have_their_kinds(affected, graph)
  claim affected.keys() == (old affected).keys(), are_loose(affected, forest)
  claim have_their_kinds(affected, graph)
  claim have_lost(affected, forest, affected.keys()), have_no_links(affected)

  ids = affected.keys()
  for at, id in ids {
    invariant affected.keys() == ids, are_loose(affected, forest), have_their_kinds(affected, graph)
    invariant have_lost(affected, forest, ids[..at]), have_no_links(affected)

    site = network.sites.get(id) else continue
    feed = site.feed else continue
    edit feeder = affected[feed.from].site
    feeder.served = feeder.served.minus(site.served)
  }
}

// Links the affected sites by the wires between them, as the change leaves those.
fn link_up(edit affected: Map<SiteId, Loose>, network: Network, change: Change) {
  spec forest = starting_point(network, change)
  spec graph = change.graph(network)
  proved require are_loose(affected, forest), have_no_links(affected)
  proved require include_the_change(affected, change)
  claim have_same_sites(affected, old affected)
  claim links_are_real(affected, graph), links_are_complete(affected, graph)

  ids = affected.keys()
  for at, id in ids {
    invariant have_same_sites(affected, old affected), links_are_real(affected, graph)
    invariant every a: SiteId {
      every b: SiteId {
        is_linked(affected, a, b)
          == (is_kept_feed(network, change, ids[..at], a, b)
            or is_kept_feed(network, change, ids[..at], b, a))
      }
    }

    feed = network.sites.get(id)?.feed else continue
    proof feeds_go_one_way(Forest.of(network.sites), feed.from, id)
    wire = Wire.between(id, feed.from)
    if not change.wires.has(wire) {
      add_links(edit affected, wire, feed.capacity, proof_only(graph))
    }
  }

  for wire, capacity in change.wires {
    invariant have_same_sites(affected, old affected), links_are_real(affected, graph)
    invariant every a: SiteId {
      every b: SiteId {
        is_linked(affected, a, b)
          == if wire_between(a, b) is some(changed) and change.wires.get(changed) is some(set) {
            set is not none and not _rest.has(changed)
          } else {
            is_kept_feed(network, change, ids, a, b) or is_kept_feed(network, change, ids, b, a)
          }
      }
    }

    if capacity is some(amount) { add_links(edit affected, wire, amount, proof_only(graph)) }
  }
}

fn add_links(
  edit affected: Map<SiteId, Loose>,
  wire: Wire,
  capacity: Amount,
  graph: ProofOnly<Graph>,
) {
  proved require graph.capacity(wire.low, wire.high) == capacity, links_are_real(affected, graph)
  proved require not is_linked(affected, wire.low, wire.high),
    not is_linked(affected, wire.high, wire.low)
  claim have_same_sites(affected, old affected), links_are_real(affected, graph)
  claim every a: SiteId {
    every b: SiteId {
      is_linked(affected, a, b) == (is_linked(old affected, a, b) or wire_between(a, b) == wire)
    }
  }

  affected[wire.low].links.push(Link { to: wire.high, capacity })
  affected[wire.high].links.push(Link { to: wire.low, capacity })
}

// Grows a tree from each transformer, and then from any sites that those didn't reach.
fn Survey.of_trees(affected: Map<SiteId, Loose>, graph: ProofOnly<Graph>) -> Survey {
  proved require are_linked_up(affected, graph)
  claim result.has_spread(affected, graph, result.sites.size)
  claim every id, _ in affected { result.sites.has(id) }

  var survey = Survey { sites: Map(), closing_wire: none }
  for id, loose in affected {
    invariant every other, _ in affected {
      if graph.is_transformer(other) { survey.sites.has(other) == not _rest.has(other) }
    }

    if loose.site.kind is :transformer(_) { survey.spread_from(id, affected, graph) }
  }

  for id, _ in affected {
    invariant has_every_transformer(survey.sites, affected)
    invariant every other, _ in affected { _rest.has(other) or survey.sites.has(other) }

    if not survey.sites.has(id) { survey.spread_from(id, affected, graph) }
  }

  survey
}

// Grows a tree from `root`, breadth first. It never grows into a transformer.
fn Survey.spread_from(
  edit self,
  root: SiteId,
  affected: Map<SiteId, Loose>,
  graph: ProofOnly<Graph>,
) {
  proved require are_linked_up(affected, graph), @has_spread(affected, graph, @sites.size)
  proved require not @sites.has(root),
    graph.is_transformer(root) or has_every_transformer(@sites, affected)
  claim @has_spread(affected, graph, @sites.size), @sites.has(root)
  claim every id: SiteId {
    if (old @sites).has(id) { @sites.has(id) }
  }

  claim every id: SiteId {
    if @sites.has(id) and graph.is_transformer(id) { id == root or (old @sites).has(id) }
  }

  var next = @sites.size
  @sites[root] = affected[root].site
  while next < @sites.size {
    invariant old @sites.size <= next <= @sites.size, rank(@sites, root) == old @sites.size
    invariant @has_spread(affected, graph, next), are_fed_by_first(@sites, next)
    invariant is_one_tree_from(@sites, old @sites.size)
    invariant every id: SiteId {
      if (old @sites).has(id) { @sites.has(id) }
    }

    invariant every id: SiteId {
      if @sites.has(id) and graph.is_transformer(id) { id == root or (old @sites).has(id) }
    }

    @follow_links(next, affected, graph, proof_only(root))
    next += 1
  }
}

// Adds the neighbors of the site at position `at` to the tree that's growing from `root`.
fn Survey.follow_links(
  edit self,
  at: Size,
  affected: Map<SiteId, Loose>,
  graph: ProofOnly<Graph>,
  root: ProofOnly<SiteId>,
) {
  spec start = rank(old @sites, root)
  proved require are_linked_up(affected, graph), 0 <= start <= at < @sites.size
  proved require @has_spread(affected, graph, at),
    are_fed_by_first(@sites, at),
    is_one_tree_from(@sites, start)
  proved require graph.is_transformer(root) or has_every_transformer(@sites, affected)
  claim @has_spread(affected, graph, at + 1),
    are_fed_by_first(@sites, at + 1),
    is_one_tree_from(@sites, start)
  claim only_gained_branches(@sites, old @sites)

  id = @sites.key_at(at)
  feeder = @sites.value_at(at).feed?.from
  links = affected[id].links
  proof unfold links_are_real(affected, graph)
  for done, link in links {
    invariant @has_spread(affected, graph, at), are_fed_by_first(@sites, at + 1)
    invariant is_one_tree_from(@sites, start), only_gained_branches(@sites, old @sites)
    invariant every i in done..links.size { feeder_of(@sites, links[i].to) != id }
    invariant every i in 0..done {
      @closing_wire is not none or is_branch(@sites, id, links[i].to)
    }

    if link.to == feeder { continue }
    site = affected[link.to].site
    if site.kind is :transformer(_) or @sites.has(link.to) {
      proof if @closing_wire is none {
        if rank(@sites, link.to) >= start {
          closes_a_loop(@sites, graph, start, [Int(id), Int(link.to)])
        } else if not @sites.has(link.to) {
          ties_transformers(@sites, graph, root, [Int(link.to), Int(id)])
        }
      }

      @closing_wire = @closing_wire else Wire.between(id, link.to)
    } else {
      @sites[link.to] = Site { ..site, feed: Feed { from: id, capacity: link.capacity } }
    }
  }
}

fn Survey.add_up(edit self) {
  proved require count_themselves(@sites)
  proved require every id, site in @sites {
    if site.feed is some(feed) { rank(@sites, feed.from) < rank(@sites, id) }
  }

  claim have_same_shape(@sites, old @sites), @closing_wire == old @closing_wire
  claim have_gained(@sites, old @sites, @sites.keys()), count_themselves(@sites)

  spec ids = @sites.keys()
  for at in reverse 0..@sites.size {
    invariant have_gained(@sites, old @sites, ids[at..])

    spec before = @sites
    site = @sites.value_at(at)
    if site.feed is some(feed) {
      @sites[feed.from].served = @sites[feed.from].served.plus(site.served)
    }

    prove ids[at..] == [ids[at]] + ids[at + 1..], before.get(ids[at]) == site
    proof one_more_is_added(@sites, before, old @sites, ids[at], ids[at + 1..])
  }
}

// Returns the sites from a surveyed one up to its root.
pub fn Survey.path_from(self, start: SiteId) -> List<SiteId> {
  var path: List<SiteId> = [start], id = start
  while @sites[id].feed is some(feed) {
    id = feed.from
    path.push(id)
  }

  path
}

// Returns the sites from a surveyed one to its transformer, if it has one.
pub fn Survey.supply_path(self, start: SiteId) -> List<SiteId>? {
  path = @path_from(start)
  if @sites[path[path.size - 1]].kind is :transformer(_) { path } else { none }
}

// Returns a reason why the changed network isn't valid, or none if it is.
pub fn Survey.fault(self) -> Fault? {
  claim (result is none) == @is_sound()

  for id, site in @sites {
    if site.is_retired_but_wired() { return :retired_end(id) }
  }

  if @closing_wire is some(wire) { return @closed_path(wire) }
  for id, site in @sites {
    if site.strands_homes() { return :stranded(@toward_a_home(id)) }
  }

  // Of several overloads on one path, this finds the farthest from the transformer.
  for at in reverse 0..@sites.size {
    if @sites.value_at(at).is_overloaded() { return :overload(@sites.key_at(at)) }
  }

  for id, site in @sites {
    if site.exceeds_rating() { return :over_rating(id) }
  }

  none
}

fn Survey.closed_path(self, wire: Wire) -> Fault {
  down = @path_from(wire.low).reversed()
  up = @path_from(wire.high)
  if down.first() != up.last() { return :tie(down + up) }

  var shared = 1
  while shared < min(down.size, up.size) and down[shared] == up[up.size - 1 - shared] {
    shared += 1
  }

  :loop(down[shared - 1..] + up[..up.size - shared + 1])
}

// Goes down from `root` until it meets a home or the edge of the survey.
fn Survey.toward_a_home(self, root: SiteId) -> SiteId {
  var reached = root
  for id, site in @sites {
    if @sites[reached].kind is :home(_) { break }
    if site.feed?.from == reached and site.served.homes > 0 { reached = id }
  }

  reached
}
