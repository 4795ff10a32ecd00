// A slow, obvious model of a valid network. It's written from the spec, and shares no code with the
// engine: it lists every path through the whole network.
import ./network { Kind }

pub data Model { kinds: Map<Text, Kind> = Map(), wires: Map<(Text, Text), Int> = Map() }

pub fn ends(a: Str, b: Str) -> (Text, Text) {
  if a < b { (a, b) } else { (b, a) }
}

pub fn Model.is_transformer(self, site: Str) -> Bool { @kinds.get(site) is some(:transformer(_)) }

pub fn Model.is_home(self, site: Str) -> Bool { @kinds.get(site) is some(:home(_)) }

pub fn Model.capacity(self, a: Str, b: Str) -> Int? { @wires.get(ends(a, b)) }

pub fn Model.set(edit self, a: Str, b: Str, capacity: Int?) {
  if capacity is some(amount) {
    @wires[ends(a, b)] = amount
  } else {
    @wires.swap_remove(ends(a, b))
  }
}

pub fn Model.neighbors(self, site: Str) -> List<Text> {
  var found = List<Text>()
  for (a, b), _ in @wires {
    if a == site { found.push(b) }
    if b == site { found.push(a) }
  }

  found
}

pub fn Model.has_wire(self, site: Str) -> Bool { not @neighbors(site).is_empty() }

pub fn Model.is_wired_along(self, path: [Text]) -> Bool {
  for i in 1..path.size {
    if @capacity(path[i - 1], path[i]) is none { return false }
  }

  true
}

// Every path from a site that visits no site twice.
fn Model.paths_from(self, site: Str) -> List<List<Text>> {
  var paths: List<List<Text>> = [[site]], next = 0
  while next < paths.size {
    path = copy paths[next]
    next += 1
    for neighbor in @neighbors(path[path.size - 1]) {
      if not path.has(neighbor) { paths.push(path + [neighbor]) }
    }
  }

  paths
}

pub fn Model.supply_paths(self, site: Str) -> List<List<Text>> {
  @paths_from(site).filter(path => @is_transformer(path[path.size - 1]))
}

// The loads of the homes that have no supply without this wire.
pub fn Model.load_on(self, a: Str, b: Str) -> Int {
  var total = 0
  for home, kind in @kinds {
    :home(load) = kind else continue
    paths = @supply_paths(home)
    if not paths.is_empty() and paths.all(path => crosses(path, a, b)) { total += load }
  }

  total
}

fn crosses(path: [Text], a: Str, b: Str) -> Bool {
  for i in 1..path.size {
    if ends(path[i - 1], path[i]) == ends(a, b) { return true }
  }

  false
}

pub fn Model.is_overloaded(self, a: Str, b: Str) -> Bool {
  @capacity(a, b) is some(capacity) and @load_on(a, b) > capacity
}

// A second way between a wire's ends is a loop, and so is a way between two transformers.
pub fn Model.has_loop(self) -> Bool {
  @wires.keys().any(((a, b)) => @paths_from(a).count(path => path[path.size - 1] == b) > 1)
    or @kinds.any((site, _) => @is_transformer(site) and @supply_paths(site).size > 1)
}

pub fn Model.has_overload(self) -> Bool { @wires.keys().any(((a, b)) => @is_overloaded(a, b)) }

// The loads of the homes that have no supply without this transformer.
pub fn Model.supply_of(self, transformer: Str) -> Int {
  var total = 0
  for home, kind in @kinds {
    :home(load) = kind else continue
    paths = @supply_paths(home)
    if not paths.is_empty() and paths.all(path => path.has(transformer)) { total += load }
  }

  total
}

pub fn Model.is_over_rating(self, site: Str) -> Bool {
  @kinds.get(site) is some(:transformer(some(rating))) and @supply_of(site) > rating
}

pub fn Model.has_over_rating(self) -> Bool { @kinds.any((site, _) => @is_over_rating(site)) }

pub fn Model.is_retired(self, site: Str) -> Bool { @kinds.get(site) is some(:retired) }

pub fn Model.ends_at_retired(self, a: Str, b: Str, site: Str) -> Bool {
  (site == a or site == b) and @is_retired(site) and @capacity(a, b) is not none
}

pub fn Model.has_retired_end(self) -> Bool {
  @wires.keys().any(((a, b)) => @is_retired(a) or @is_retired(b))
}

pub fn Model.is_valid(self) -> Bool {
  not @has_retired_end()
    and not @has_loop()
    and not @has_overload()
    and not @has_over_rating()
    and @kinds.all(
      (site, _) => not (@is_home(site) and @has_wire(site)) or @supply_paths(site).size == 1
    )
}
