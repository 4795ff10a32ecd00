// Why a view goes on showing what was committed.
part of view

// A view stays right as commits are added, since they can't change an earlier version.
pub proof fn stays_right(view: View, before: History, after: History) {
  require view.shows(before), before.commits.is_prefix_of(after.commits)
  claim view.shows(after)

  sites_stay(after.commits, before.commits.size)
  prove every a in 0..after.sites.size {
    every b in 0..after.sites.size {
      capacity_in(view.network.sites, a, b) == after.committed_capacity(a, b, view.version)
    }
  } by {
    if max(a, b) >= before.sites.size {
      later_sites_have_no_wires(before, view.version, after.sites[a].name, after.sites[b].name)
    }
  }
}

pub proof fn newest_view_is_the_committed_network(view: View, history: History) {
  require view.shows(history), view.version == history.commits.size
  require view.network.sites.size == history.sites.size
  claim graph_of(view.network.sites) == graph_after(history.commits)

  same_wires_make_the_same_graph(graph_of(view.network.sites), graph_after(history.commits))
}
