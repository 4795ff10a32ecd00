// A valid network, kept as a forest in which each site names the one that feeds it.
//
// Each site also holds the totals of all that it serves. That makes every rule local to a site and
// those that it feeds, so a change only has to be checked at the sites that it touches.

pub type SiteId = Size
pub type Amount = Int where it >= 0  // A load, a capacity or a rating.
pub type Kind = transformer(rating: Amount?) | pole | home(Amount) | retired

// Logs from before there were ratings have a plain `transformer`, which is one with none.
pub type SavedKind = transformer | rated_transformer(Amount) | pole | home(Amount) | retired

pub Kind is StandIn {
  fn stand_in(self) -> SavedKind {
    match self {
      :transformer(none) => :transformer
      :transformer(some(rating)) => :rated_transformer(rating)
      :pole => :pole
      :home(load) => :home(load)
      :retired => :retired
    }
  }

  fn from_stand_in(take saved: SavedKind) -> Kind? {
    match saved {
      :transformer => :transformer(none)
      :rated_transformer(rating) => :transformer(rating)
      :pole => :pole
      :home(load) => :home(load)
      :retired => :retired
    }
  }
}

// Totals over some sites. The load is wide enough for any number of the largest homes.
pub data Tally { sites: Int = 0, homes: Int = 0, load: i128 = 0 }

// The wire that leads from a site toward the root of its tree.
pub data Feed { from: SiteId, capacity: Amount }

// `served` covers the site itself and every site beyond it.
pub data Site { kind: Kind, feed: Feed?, served: Tally }

// A wire has no direction, so its ends are kept in order.
pub data Wire { low: SiteId, high: SiteId } where low < high

pub type Network { pub readonly sites: List<Site> = [] }
  claim every site in @sites { keeps_rules(site, @sites.size) }
  claim every id in 0..@sites.size {
    every measure: Measure { excess_at(@sites, id, measure) == 0 }
  }

// One of a tally's totals, so that a claim can cover them all.
pub type Measure = sites | homes | load

pub spec fn total(tally: Tally, measure: Measure) -> Int {
  match measure {
    :sites => tally.sites
    :homes => tally.homes
    :load => tally.load
  }
}

pub spec fn own_share(kind: Kind, measure: Measure) -> Int {
  match measure {
    :sites => 1
    :homes => if kind is :home(_) { 1 } else { 0 }
    :load => if kind is :home(load) { load } else { 0 }
  }
}

// What a site adds to the totals of site `id`.
pub spec fn share_for(site: Site, id: Int, measure: Measure) -> Int {
  if site.feed is some(feed) and feed.from == id { total(site.served, measure) } else { 0 }
}

// How far a site's total exceeds what it and the sites that it feeds add up to.
pub spec fn excess_at(sites: [Site], id: Int, measure: Measure) -> Int {
  site = sites.get(id) else return 0
  fed = sites.sum(other => share_for(other, id, measure))
  total(site.served, measure) - own_share(site.kind, measure) - fed
}

pub spec fn keeps_rules(site: Site, count: Int) -> Bool {
  served = site.served
  if site.kind is :transformer(some(rating)) and served.load > rating { return false }
  if site.kind is :retired and (site.feed is not none or served.sites > 1) { return false }
  served.sites >= 1 and served.homes >= 0 and served.load >= 0 and match site.feed {
    some(feed) =>
      feed.from < count and site.kind is not :transformer(_) and served.load <= feed.capacity
    none => site.kind is :transformer(_) or served.homes == 0 or served.sites == 1
  }
}

pub spec fn patched(sites: [Site], patch: Map<SiteId, Site>) -> [Site] {
  opaque

  claim result.size == sites.size
  claim every id in 0..sites.size { result[id] == (patch.get(id) else sites[id]) }

  range_list(0, sites.size).map(id => patch.get(id) else sites[id])
}

spec fn noted(excess: Map<SiteId, Tally>, id: SiteId, measure: Measure) -> Int {
  if excess.get(id) is some(tally) { total(tally, measure) } else { 0 }
}

// Like `Wire.between`, for any two numbers.
pub spec fn wire_between(a: Int, b: Int) -> Wire? {
  if 0 <= min(a, b) < max(a, b) <= 1 << 56 {
    Wire { low: min(a, b), high: max(a, b) }
  } else {
    none
  }
}

pub fn Wire.between(a: SiteId, b: SiteId) -> Wire { Wire { low: min(a, b), high: max(a, b) } }

pub fn Tally.plus(self, other: Tally) -> Tally {
  Tally { sites: @sites + other.sites, homes: @homes + other.homes, load: @load + other.load }
}

pub fn Tally.minus(self, other: Tally) -> Tally {
  Tally { sites: @sites - other.sites, homes: @homes - other.homes, load: @load - other.load }
}

pub fn Site.unwired(kind: Kind) -> Site {
  served = match kind {
    :home(load) => Tally { sites: 1, homes: 1, load }
    :transformer(_) | :pole | :retired => Tally { sites: 1 }
  }

  Site { kind, feed: none, served }
}

// The same site as another kind, such as a home with another load. Its feeder's totals then differ.
pub fn Site.as_kind(self, kind: Kind) -> Site {
  beyond = @served.minus(Site.unwired(@kind).served)
  Site { kind, feed: @feed, served: beyond.plus(Site.unwired(kind).served) }
}

pub fn Site.is_wired(self) -> Bool { @feed is not none or @served.sites > 1 }

pub fn Site.is_retired_but_wired(self) -> Bool { @kind is :retired and @is_wired() }

pub fn Site.is_overloaded(self) -> Bool { @feed is some(feed) and @served.load > feed.capacity }

pub fn Site.exceeds_rating(self) -> Bool {
  @kind is :transformer(some(rating)) and @served.load > rating
}

// Whether this is the root of a tree that has a wired home in it, but no transformer.
pub fn Site.strands_homes(self) -> Bool {
  @feed is none and @kind is not :transformer(_) and @served.homes > 0 and @served.sites > 1
}

// The rules that can be seen at one site, in a network of `count` sites.
fn Site.is_sound(self, count: Int) -> Bool {
  claim result == keeps_rules(self, count)

  if @served.sites < 1 or @served.homes < 0 or @served.load < 0 { return false }
  if @feed is some(feed) and (feed.from >= count or @kind is :transformer(_)) { return false }
  not @is_overloaded()
    and not @exceeds_rating()
    and not @strands_homes()
    and not @is_retired_but_wired()
}

pub fn Network.new() -> Network { Network {} }

pub fn Network.add_site(edit self, kind: Kind) { @sites.push(Site.unwired(kind)) }

// Returns the wire's capacity, or none if it isn't there.
pub fn Network.capacity(self, wire: Wire) -> Amount? {
  if @sites.get(wire.low)?.feed is some(feed) and feed.from == wire.high { return feed.capacity }
  if @sites.get(wire.high)?.feed is some(feed) and feed.from == wire.low { return feed.capacity }
  none
}

// Replaces some sites. This is the only way to change a wire or a site, and it doesn't trust its
// caller: it panics unless the network is still valid.
pub fn Network.install(edit self, patch: Map<SiteId, Site>) {
  claim @sites == patched(old @sites, patch)

  // The excess of each site that the patch has disturbed so far.
  var excess = Map<SiteId, Tally>()
  for id, site in patch {
    invariant @sites.size == old @sites.size
    invariant every other in 0..@sites.size {
      @sites[other]
        == if _rest.has(other) {
          (old @sites)[other]
        } else {
          patch.get(other) else (old @sites)[other]
        }
    }

    invariant every each_site in @sites { keeps_rules(each_site, @sites.size) }
    invariant every other in 0..@sites.size {
      every measure: Measure {
        excess_at(@sites, other, measure) == noted(excess, other, measure)
      }
    }

    if id >= @sites.size or not site.is_sound(@sites.size) {
      panic("a patch keeps each site sound")
    }

    replace_site(edit @sites, edit excess, id, site)
  }

  if excess.any((_, tally) => tally != Tally {}) { panic("a patch's totals add up") }
}

fn replace_site(edit sites: List<Site>, edit excess: Map<SiteId, Tally>, id: SiteId, site: Site) {
  proved require id < sites.size
  claim sites == (old sites).with_item_at(id, site)
  claim every other in 0..sites.size {
    every measure: Measure {
      excess_at(sites, other, measure) - noted(excess, other, measure)
        == excess_at(old sites, other, measure) - noted(old excess, other, measure)
    }
  }

  before = sites[id]
  sites[id] = site
  add_excess(edit excess, id, site.served.minus(before.as_kind(site.kind).served))
  if before.feed is some(feed) { add_excess(edit excess, feed.from, before.served) }
  if site.feed is some(feed) {
    add_excess(edit excess, feed.from, Tally {}.minus(site.served))
  }
}

fn add_excess(edit excess: Map<SiteId, Tally>, id: SiteId, amount: Tally) {
  claim every other: SiteId {
    every measure: Measure {
      added = if other == id { total(amount, measure) } else { 0 }
      noted(excess, other, measure) == noted(old excess, other, measure) + added
    }
  }

  excess[id] = (excess.get(id) else Tally {}).plus(amount)
}
