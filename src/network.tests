import sim
import tasks

const transformer = 0
const pole = 1
const home = 2

fn three_sites() -> Network {
  var network = Network {}
  for kind in [Kind.transformer(none), :pole, :home(5)] { network.add_site(kind) }
  network
}

fn serving_home(kind: Kind, feed: Feed?, sites: Int) -> Site {
  Site { kind, feed, served: Tally { sites, homes: 1, load: 5 } }
}

// Supplies the home through the pole.
fn supplying_patch() -> Map<SiteId, Site> {
  var patch = Map<SiteId, Site>()
  patch[transformer] = serving_home(:transformer(none), none, 3)
  patch[pole] = serving_home(:pole, Feed { from: transformer, capacity: 9 }, 2)
  patch[home] = serving_home(:home(5), Feed { from: pole, capacity: 5 }, 1)
  patch
}

fn is_rejected(patch: Map<SiteId, Site>) -> Bool {
  sim.allow_panics(1)
  tasks.isolated(() => {
    var network = three_sites()
    network.install(patch)
  }) catch _ {
    return true
  }

  false
}

test "a valid patch is installed" {
  var network = three_sites()
  network.install(supplying_patch())
  expect network.capacity(Wire.between(pole, transformer)) == 9
  expect network.capacity(Wire.between(pole, home)) == 5
  expect network.capacity(Wire.between(transformer, home)) is none
}

test "a patch that overloads a wire is rejected" {
  var patch = supplying_patch()
  patch[pole].feed = Feed { from: transformer, capacity: 4 }
  expect is_rejected(patch)
}

test "a patch that overloads a transformer is rejected" {
  var patch = supplying_patch()
  patch[transformer].kind = :transformer(4)
  expect is_rejected(patch)
}

test "a patch that wires a retired site is rejected" {
  var patch = supplying_patch()
  patch[pole].kind = :retired
  expect is_rejected(patch)
}

test "a patch that understates a load is rejected" {
  var patch = supplying_patch()
  patch[pole].served.load = 4
  expect is_rejected(patch)
}

test "a patch that changes a load, but not the totals, is rejected" {
  var patch = supplying_patch()
  patch[home].kind = :home(6)
  expect is_rejected(patch)
}

test "a patch that leaves out part of a supply path is rejected" {
  var patch = supplying_patch()
  patch.swap_remove(transformer)
  expect is_rejected(patch)
}

test "a patch that strands a home is rejected" {
  var patch = supplying_patch()
  patch.swap_remove(transformer)
  patch[pole].feed = none
  expect is_rejected(patch)
}

test "a patch with a loop is rejected" {
  var patch = supplying_patch()
  patch.swap_remove(transformer)
  patch[pole].feed = Feed { from: home, capacity: 9 }
  expect is_rejected(patch)
}
