import ./history { Commit, NewSite, SiteEdit, WireEdit }
import ./network { Wire }

const service = Wire { low: 0, high: 1 }

fn wiring(version: Version, a: Str, b: Str, capacity: Int?) -> Commit {
  Commit { version, crew: "ann", snapshot: version - 1, wires: [WireEdit { a, b, capacity }] }
}

// Version 1 has the sites, and the later ones add, remove and add the same wire.
fn four_versions() -> History {
  var history = History()
  sites = [NewSite { name: "T", kind: :transformer(none) }, NewSite { name: "H", kind: :home(5) }]
  history.add(Commit { version: 1, crew: "ann", snapshot: 0, sites: copy sites[..] })
  history.add(wiring(2, "T", "H", 5))
  history.add(wiring(3, "H", "T", none))
  history.add(wiring(4, "H", "T", 8))
  history
}

test "a view can move between any two versions" {
  capacities: List<Int?> = [none, none, 5, none, 8]
  history = four_versions()
  var view = View()
  for version in [each(0..=4), each(0..=4)] {
    view.move_to(history, version)
    expect view.network.capacity(service) == capacities[version]
    expect history.capacity_at(service, version) == capacities[version]
  }
}

fn loading(version: Version, name: Str, load: Int) -> Commit {
  changed_sites: List<SiteEdit> = [SiteEdit { name, kind: :home(load) }]
  Commit { version, crew: "ann", snapshot: version - 1, changed_sites }
}

test "a view has the loads of its own version" {
  loads = [5, 5, 5, 5, 5, 8, 2, 2]
  var history = four_versions(), view = View()
  history.add(loading(5, "H", 8))
  history.add(loading(6, "H", 2))
  history.add(wiring(7, "H", "T", 2))
  for version in [each(0..=7), each(0..=7)] {
    view.move_to(history, version)
    expect view.network.sites[1].served.load == loads[version]
    expect history.kind_at(1, version) == :home(loads[version])
  }
}

test "a site isn't seen before it was added" {
  expect four_versions().id_at("H", 0) is none
  expect four_versions().id_at("H", 1) == 1
}

test "a commit that doesn't follow from the others is rejected" {
  var history = four_versions()
  commit = each(
    wiring(6, "T", "H", 5),
    wiring(5, "T", "nowhere", 5),
    wiring(5, "T", "T", 5),
    loading(5, "nowhere", 5),
    Commit { ..loading(5, "G", 5), sites: [NewSite { name: "G", kind: :home(1) }] },
    Commit { version: 5, crew: "ann", snapshot: 5 },
    Commit { version: 5, crew: "ann", snapshot: 4, sites: [NewSite { name: "H", kind: :pole }] },
  )
  expect history.add(commit) fails Inconsistent { version: 5 }
}

test "a commit that's rejected leaves none of its sites behind" {
  var history = four_versions()
  sites: List<NewSite> = [NewSite { name: "P", kind: :pole }]
  expect history.add(Commit { ..wiring(5, "P", "nowhere", 5), sites }) fails Inconsistent {
    version: 5,
  }

  expect history.id_at("P", 5) is none
  history.add(Commit { ..wiring(5, "P", "T", 5), sites })
  expect history.id_at("P", 5) == 2
}

test "a version whose network isn't valid can't be viewed" {
  var history = four_versions(), view = View()
  history.add(each(wiring(5, "T", "H", 4), loading(5, "H", 9)))
  expect view.move_to(history, 5) fails Inconsistent { version: 5 }
}
