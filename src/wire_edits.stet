// A plan's edits of wires, which can also be asked about by site.
import ./committed { touches }
import ./history { Version, WireEdit }
import ./network { Amount }

// The names of a wire's ends, in order.
pub data Ends { a: Text, b: Text } where a <= b

pub fn Ends.new(a: Str, b: Str) -> Ends {
  if a < b { Ends { a, b } } else { Ends { a: b, b: a } }
}

// What a crew has set a site or a wire to. `made_on` is its snapshot when it first did so. From
// then on the edit hides what others do there, so a later change is one that the crew hasn't seen.
pub data Planned<T> { value: T, made_on: history.Version }

// How many of the edits at one site leave a wire there, and how many remove one.
data Counts { leaving: Int = 0, removing: Int = 0 }

pub type WireEdits {
  // In the order that they were first made, except that the last takes the place of one that's
  // dropped. Crews see that order: it's the one in `log`, and decides which clash is reported next.
  pub readonly by_ends: Map<Ends, Planned<Amount?>> = Map(),
  counts: Map<Text, Counts> = Map(),
}
  claim every name: Text {
    (@counts.get(name)?.leaving else 0) == count_at(@by_ends, name, true)
      and (@counts.get(name)?.removing else 0) == count_at(@by_ends, name, false)
  }

pub fn WireEdits.new() -> WireEdits { WireEdits {} }

// A wire that has been edited already keeps its place, and the version that it was edited on.
pub fn WireEdits.set(edit self, ends: Ends, capacity: Amount?, snapshot: Version) {
  if edit @by_ends.get(ends) is some(planned) {
    recount(edit @counts, ends, planned.value, -1)
    planned.value = capacity
  } else {
    @by_ends[ends] = Planned { value: capacity, made_on: snapshot }
  }

  recount(edit @counts, ends, capacity, 1)
}

pub fn WireEdits.drop(edit self, ends: Ends) {
  if @by_ends.swap_remove(ends) is some(planned) { recount(edit @counts, ends, planned.value, -1) }
}

pub fn WireEdits.leaves_a_wire_at(self, name: Str) -> Bool {
  claim result == is_at_an_edit(@all(), name, true)

  (@counts.get(name)?.leaving else 0) > 0
}

pub fn WireEdits.removes_a_wire_at(self, name: Str) -> Bool {
  claim result == is_at_an_edit(@all(), name, false)

  (@counts.get(name)?.removing else 0) > 0
}

pub fn WireEdits.sites_losing_a_wire(self) -> List<Str> {
  claim every name: Text {
    if is_at_an_edit(@all(), name, false) { result.has(name) }
  }

  var names = List<Str>()
  for name, counts in @counts {
    if counts.removing > 0 { names.push(name) }
  }

  names
}

fn recount(edit counts: Map<Text, Counts>, ends: Ends, capacity: Amount?, step: Int) {
  counts.get_or_insert(ends.a, Counts {}).add(capacity, step)
  counts.get_or_insert(ends.b, Counts {}).add(capacity, step)
}

fn Counts.add(edit self, capacity: Amount?, step: Int) {
  if capacity is none { @removing += step } else { @leaving += step }
}

// The rest is only for claims.

pub spec fn WireEdits.all(self) -> [WireEdit] {
  @by_ends.entry_list()
    .map(entry => WireEdit { a: entry.key.a, b: entry.key.b, capacity: entry.value.value })
}

// Whether one of some edits leaves a wire at a site, or else whether one removes a wire there.
pub spec fn is_at_an_edit(edits: [WireEdit], name: Str, is_there: Bool) -> Bool {
  any made in edits {
    (made.capacity is not none) == is_there and touches(made, name)
  }
}

spec fn count_at(edits: Map<Ends, Planned<Amount?>>, name: Str, is_there: Bool) -> Int {
  edits.entry_list()
      .count(entry => entry.key.a == name and (entry.value.value is not none) == is_there)
    + edits.entry_list()
      .count(entry => entry.key.b == name and (entry.value.value is not none) == is_there)
}
