// The network as of one version. Moving to another only visits what the commits between affected.
part proofs/view

import ./committed { graph_after, sites_stay }
import ./forest { capacity_in, graph_of }
import ./graph { same_wires_make_the_same_graph }
import ./history { History, Inconsistent, Version, later_sites_have_no_wires }
import ./network { Network }
import ./survey { Change, Survey }

// So that all views share their ids, the network also has the sites of later versions, unwired.
pub type View { pub readonly network: Network, pub readonly version: Version }

pub fn View.new() -> View { View { network: Network(), version: 0 } }

// Whether the network has just the wires, capacities and kinds that were committed up to its
// version.
pub spec fn View.shows(self, history: History) -> Bool {
  @version <= history.commits.size
    and @network.sites.size <= history.sites.size
    and (every id, site in @network.sites {
      site.kind == history.committed_kind(history.sites[id], @version)
    })
    and every a in 0..history.sites.size {
      every b in 0..history.sites.size {
        capacity_in(@network.sites, a, b) == history.committed_capacity(a, b, @version)
      }
    }
}

pub fn View.move_to(edit self, history: History, version: Version) {
  require version <= history.latest(), @network.sites.size <= history.sites.size
  claim if (old self).shows(history) { @shows(history) }
  claim @version == if succeeds { version } else { old @version }
  claim if succeeds { @network.sites.size == history.sites.size }

  // It only fails if the commits themselves leave a network that isn't valid.
  claim if (old self).shows(history) { succeeds == history.graph_at(version).is_valid() }

  for id in @network.sites.size..history.sites.size {
    invariant @network.sites.size == id, @version == old @version
    invariant if (old self).shows(history) { @shows(history) }

    @network.add_site(history.kind_at(id, @version))
  }

  change = Change {
    changed_sites: history.sites_changed(@version, version),
    wires: history.wires_changed(@version, version),
  }

  proof if (old self).shows(history) {
    graph = change.graph(@network)
    prove every a in 0..history.sites.size {
      every b in 0..history.sites.size {
        graph.capacity(a, b) == history.committed_capacity(a, b, version)
      }
    } by {
      later_sites_have_no_wires(history, @version, history.sites[a].name, history.sites[a].name)
    }

    same_wires_make_the_same_graph(graph, history.graph_at(version))
  }

  survey = Survey(@network, change)
  if survey.fault() is not none { fail Inconsistent { version } }
  @network.install(survey.sites)
  @version = version
}
