// The spec's first two rules, proved of every `Network`. src/graph.stet defines their words.
import ./forest {
  Forest, feed_carries_its_total, graph_of, transformer_supplies_its_total,
  valid_just_if_each_site_is_sound,
}
import ./network { Network }

// Every home that has a wire has exactly one path to one transformer, there are no loops, no wire
// or transformer is overloaded, and no wire ends at a retired site.
pub proof fn every_network_is_valid(network: Network) {
  claim graph_of(network.sites).is_valid()

  valid_just_if_each_site_is_sound(Forest.of(network.sites))
}

// A wire's load is the one that's stored and shown.
pub proof fn stored_loads_are_real(network: Network, id: Int) {
  require 0 <= id < network.sites.size
  claim if network.sites[id].feed is some(feed) {
    graph_of(network.sites).load_on(feed.from, id) == network.sites[id].served.load
  }

  if network.sites[id].feed is some(feed) {
    feed_carries_its_total(Forest.of(network.sites), feed.from, id)
  }
}

// So is what a transformer supplies.
pub proof fn stored_supplies_are_real(network: Network, id: Int) {
  require graph_of(network.sites).is_transformer(id)
  claim graph_of(network.sites).supply_of(id) == network.sites[id].served.load

  transformer_supplies_its_total(Forest.of(network.sites), id)
}
