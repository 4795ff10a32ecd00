import random
import ./model { Model }

const kinds: List<Kind> = [
  :transformer(none),
  :transformer(none),
  :pole,
  :pole,
  :pole,
  :pole,
  :home(0),
  :home(1),
  :home(2),
  :home(3),
]

fn unwired_network() -> Network {
  var network = Network()
  for kind in kinds { network.add_site(kind) }
  network
}

// Each site's name is its number.
fn unwired_model() -> Model {
  var model = Model {}
  for id, kind in kinds { model.kinds["{id}"] = kind }
  model
}

fn change_of(wires: [(SiteId, SiteId, Amount?)]) -> Change {
  Change { wires: Map.of(wires, ((a, b, capacity)) => (Wire.between(a, b), capacity)) }
}

// Transformer 0 feeds poles 2, 3 and 4 in a row, and pole 4 feeds homes 8 and 9.
fn street() -> Network {
  var network = unwired_network()
  change = change_of([(0, 2, 9), (2, 3, 5), (3, 4, 9), (4, 8, 9), (4, 9, 9)])
  network.install(Survey(network, change).sites)
  network
}

fn fault_on_street(wires: [(SiteId, SiteId, Amount?)]) -> Fault? {
  Survey(street(), change_of(wires)).fault()
}

expect fault_on_street([(2, 4, 9)]) == :loop([2, 3, 4, 2])
expect fault_on_street([(1, 3, 9)]) == :tie([0, 2, 3, 1])
expect fault_on_street([(2, 3, none)]) == :stranded(3)
expect fault_on_street([(5, 6, 9)]) == :stranded(6)
expect fault_on_street([(4, 7, 9)]) == :overload(3)
expect fault_on_street([(4, 6, 0)]) is none
expect fault_on_street([(4, 9, none)]) is none
expect fault_on_street([(0, 2, none), (1, 4, 5)]) is none

test "only the paths above the changed wires are visited" {
  expect Survey(street(), change_of([(2, 7, 1)])).sites.keys() == [0, 2, 7]
}

test "a changed load is checked along its supply path, and nowhere else" {
  survey = Survey(street(), Change { changed_sites: Map.of_pairs([(8, :home(3))]) })
  expect survey.sites.keys() == [0, 2, 3, 4, 8] and survey.fault() == :overload(3)
}

test "the verdicts and the loads match the model's" (seed: u32) {
  var rng = random.new(seed), network = unwired_network(), model = unwired_model()
  for _ in 0..60 {
    var change = Change {}, changed = copy model
    for _ in 0..=rng.below(3) {
      (a, b) = (rng.below(kinds.size), rng.below(kinds.size))
      if a == b { continue }
      is_removal = model.capacity("{a}", "{b}") is not none and rng.below(4) > 0
      capacity: Amount? = if is_removal { none } else { rng.below(8) }
      change.wires[Wire.between(a, b)] = capacity
      changed.set("{a}", "{b}", capacity)
    }

    chosen = rng.below(kinds.size)
    if kinds[chosen] is :home(_) {
      change.changed_sites[chosen] = :home(rng.below(4))
      changed.kinds["{chosen}"] = change.changed_sites[chosen]
    }

    survey = Survey(network, change)
    expect (survey.fault() is none) == changed.is_valid()
    if survey.fault() is not none { continue }

    network.install(survey.sites)
    model = changed
    expect network.sites.count(site => site.feed is not none) == model.wires.size
    for id, site in network.sites {
      expect site.kind == model.kinds["{id}"]
      feed = site.feed else continue
      expect model.capacity("{id}", "{feed.from}") == feed.capacity
      expect model.load_on("{id}", "{feed.from}") == site.served.load
    }
  }
}
