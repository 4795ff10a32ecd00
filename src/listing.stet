// Lists what a store holds: the map, one supply path, or the commits.
import ./history { History }
import ./network { Kind, Network, SiteId }
import ./transaction { Mistake }
import ./view { View }

// Every site that isn't retired, and then every wire. A live wire's first end is the one nearer its
// transformer.
pub fn map_text(history: History, view: View) -> Text {
  var text = "version {view.version}\n"
  for id, record in history.sites {
    if record.added_in > view.version { break }
    site = view.network.sites[id]
    if site.kind is :retired { continue }
    text.add(site_text(record.name, site.kind))
    if site.kind is :transformer(_) { text.add(", supplying {site.served.load}") }
    if site.kind is :transformer(some(rating)) { text.add(" of {rating}") }
    if site.kind is :home(_) and site.feed is none { text.add(", not connected") }
    text.add("\n")
  }

  for id in 0..view.network.sites.size {
    if feed_text(history, view.network, id) is some(line) { text.add(line) }
  }

  text
}

// The wires from a site's transformer down to it.
pub fn path_text(history: History, view: View, name: Str) -> Text {
  var id = history.id_at(name, view.version) else fail Mistake.no_such_site(name)
  if view.network.sites[id].kind is :retired { fail Mistake.no_such_site(name) }
  var path = List<SiteId>()
  while view.network.sites[id].feed is some(feed) {
    path.push(id)
    id = feed.from
  }

  if view.network.sites[id].kind is not :transformer(_) { return "{name} has no supply\n" }
  wires = path.reversed().filter_map(site => feed_text(history, view.network, site))
  "{name} is supplied by {history.sites[id].name}\n{wires.join("")}"
}

pub fn log_text(history: History) -> Text {
  var text = ""
  for commit in history.commits {
    text.add("version {commit.version} by {commit.crew}, planned on version {commit.snapshot}\n")
    for site in commit.sites {
      text.add("  new {site_text(site.name, site.kind)}")
      if site.kind is :transformer(some(rating)) { text.add(", rating {rating}") }
      text.add("\n")
    }

    for changed in commit.changed_sites.sorted_by(changed => changed.name[..]) {
      text.add("  {change_text(changed.name, changed.kind)}\n")
    }

    for wire in commit.wires {
      change = if wire.capacity is some(amount) { "has capacity {amount}" } else { "is removed" }
      text.add("  wire {wire.a} - {wire.b} {change}\n")
    }
  }

  text
}

fn site_text(name: Str, kind: Kind) -> Text {
  match kind {
    :transformer(_) => "transformer {name}"
    :pole => "pole {name}"
    :home(load) => "home {name}, load {load}"
    :retired => "site {name} is retired"
  }
}

fn change_text(name: Str, kind: Kind) -> Text {
  match kind {
    :home(load) => "home {name} has load {load}"
    :transformer(some(rating)) => "transformer {name} has rating {rating}"
    :transformer(none) => "transformer {name} has no rating"
    :pole | :retired => site_text(name, kind)
  }
}

fn feed_text(history: History, network: Network, id: SiteId) -> Text? {
  site = network.sites[id]
  feed = try site.feed
  ends = "{history.sites[feed.from].name} - {history.sites[id].name}"
  "wire {ends} carries {site.served.load} of {feed.capacity}\n"
}
