// Sites in the order that they were added. Any one can be found, changed or removed by its name,
// without going through the rest. A Map alone won't do, since a removal would upset its order.
import ./history { NewSite }
import ./network { Kind }

pub type SiteList {
  slots: List<NewSite?> = [],  // A removal empties its slot.
  positions: Map<Text, Size> = Map(),
}
  claim every name, at in @positions {
    at < @slots.size and @slots[at] is some(site) and site.name == name
  }
  claim every at, slot in @slots {
    if slot is some(site) { @positions.get(site.name) == at }
  }

pub fn SiteList.new() -> SiteList { SiteList {} }

pub fn SiteList.get(self, name: Str) -> Kind? { @slots[try @positions.get(name)]?.kind }

// A site that isn't in the list goes at its end.
pub fn SiteList.set(edit self, name: Str, kind: Kind) {
  claim every other: Text {
    @get(other) == if other == name { some(kind) } else { (old self).get(other) }
  }

  at = @positions.get_or_insert(name, @slots.size)
  site = NewSite { name, kind }
  if at == @slots.size { @slots.push(site) } else { @slots[at] = site }
}

pub fn SiteList.remove(edit self, name: Str) {
  claim every other: Text {
    @get(other) == if other == name { none } else { (old self).get(other) }
  }

  at = @positions.swap_remove(name) else return
  @slots[at] = none
  if @slots.size > 2 * @positions.size { self = @without_empty_slots() }
}

fn SiteList.without_empty_slots(self) -> SiteList {
  claim every name: Text { result.get(name) == @get(name) }

  var packed = SiteList()
  for at, slot in @slots {
    invariant every name: Text {
      packed.get(name) == if (@positions.get(name) else at) < at { @get(name) } else { none }
    }

    if slot is some(site) { packed.set(site.name, site.kind) }
  }

  packed
}

// Copies the sites that pass a test, in order.
pub inline fn SiteList.filter(self, is_wanted: fn(NewSite) -> Bool) -> List<NewSite> {
  claim result == @all().filter(site => is_wanted(site))

  var wanted = List<NewSite>()
  for at, slot in @slots {
    invariant wanted == filled(@slots[..at]).filter(site => is_wanted(site))

    if slot is some(site) and is_wanted(site) { wanted.push(site) }
  }

  wanted
}

// Returns the first answer that isn't none.
pub inline fn SiteList.find_map<T>(self, answer_for: fn(NewSite) -> T?) -> T? {
  for slot in @slots {
    if slot is some(site) and answer_for(site) is some(answer) { return answer }
  }

  none
}

// The rest is only for claims.

pub spec fn SiteList.all(self) -> [NewSite] {
  claim result.all_distinct(site => site.name)

  proof names_differ(self, @slots.size)

  filled(@slots)
}

spec fn filled(slots: [NewSite?]) -> [NewSite] { slots.filter_map(slot => slot) }

proof fn names_differ(sites: SiteList, count: Int) {
  require 0 <= count <= sites.slots.size
  claim filled(sites.slots[..count]).all_distinct(site => site.name)
  claim every site in filled(sites.slots[..count]) {
    sites.positions.get(site.name) is some(at) and at < count
  }

  if count > 0 { names_differ(sites, count - 1) }
}
