// Works out what a site would be joined to, if a change were laid over each of many versions.
//
// A survey for each version would visit all of the change's paths again and again. So there's one
// survey, without the wires that differ among the versions. It leaves the network in pieces that
// never change, and a version only has to join those by the wires that it has. A load that differs
// among the versions is a piece too, which is joined to its home for as long as it lasted.
import ./history { History, Span, Version }
import ./network { Network, Site, SiteId, Tally }
import ./survey { Change, Survey }

// All the sites that some site has a path to, including itself.
pub data Reach { has_transformer: Bool, totals: Tally }

type PieceId = Size

// What joins two pieces, and some versions that have it.
data Bridge { a: PieceId, b: PieceId, span: Span }

pub type Timeline {
  span: Span,
  pieces: List<Reach> = [],
  piece_of: Map<SiteId, PieceId> = Map(),
  bridges: List<Bridge> = [],
}

// Covers the versions from `first` to the newest, whose network is `newest`. The change mustn't
// close a loop there, though it may on earlier versions, or change a site that those versions do.
// It can be asked about the sites in `focus`.
pub fn Timeline.new(
  history: History,
  newest: Network,
  change: Change,
  first: Version,
  focus: [SiteId],
) -> Timeline {
  changed = history.wires_changed(first, history.latest()).keys()
  varying = changed.filter(wire => not change.wires.has(wire))
  var without_varying = copy change
  for wire in varying { without_varying.wires[wire] = none }

  // A home's loads become pieces below. A site that has been retired since needs its old kind, for
  // the versions in which it had wires.
  varying_sites = history.sites_changed(first, history.latest()).keys()
  for id in varying_sites {
    kind = history.sites[id].added_as
    without_varying.changed_sites[id] = if kind is :home(_) { :home(0) } else { kind }
  }

  var timeline = Timeline { span: Span { from: first, until: history.latest() + 1 } }
  for id, site in Survey(newest, without_varying, focus).sites { timeline.add_site(id, site) }

  for wire in varying {
    (a, b) = (timeline.piece_of[wire.low], timeline.piece_of[wire.high])
    for span in history.lifetimes(wire) { timeline.bridges.push(Bridge { a, b, span }) }
  }

  for id in varying_sites {
    for (kind, span) in history.kinds_since(id, first) {
      :home(load) = kind else continue
      timeline.bridges.push(Bridge { a: timeline.piece_of[id], b: timeline.pieces.size, span })
      timeline.pieces.push(Reach { has_transformer: false, totals: Tally { load } })
    }
  }

  timeline
}

// A site is in its feeder's piece, unless that's a transformer's. Each of a transformer's branches
// is a piece of its own, so that it can be taken away from them.
fn Timeline.add_site(edit self, id: SiteId, site: Site) {
  if site.feed is some(feed) {
    above = @piece_of[feed.from]
    if not @pieces[above].has_transformer {
      @piece_of[id] = above
      return
    }

    @pieces[above].totals = @pieces[above].totals.minus(site.served)
    @bridges.push(Bridge { a: above, b: @pieces.size, span: @span })
  }

  @piece_of[id] = @pieces.size
  @pieces.push(Reach { has_transformer: site.kind is :transformer(_), totals: site.served })
}

// Returns a site's reach in each version, oldest first.
pub fn Timeline.reach_of(self, site: SiteId) -> List<Reach> {
  reach_over(@span, @piece_of[site], @pieces, @bridges)
}

// Returns the load of the homes that have no supply without a transformer, in each version.
pub fn Timeline.supply_of(self, transformer: SiteId) -> List<i128> {
  // One more piece is joined to every transformer, so it reaches just what has a supply.
  grid = @pieces.size
  pieces = @pieces + [Reach { has_transformer: true, totals: Tally {} }]
  var bridges = copy @bridges
  for id, piece in @pieces {
    if piece.has_transformer { bridges.push(Bridge { a: grid, b: id, span: @span }) }
  }

  own = @piece_of[transformer]
  with_it = reach_over(@span, grid, pieces, bridges)
  bridges.retain(bridge => bridge.a != own and bridge.b != own)
  without_it = reach_over(@span, grid, pieces, bridges)
  List.filled_by(with_it.size, at => with_it[at].totals.load - without_it[at].totals.load)
}

fn reach_over(span: Span, piece: PieceId, pieces: [Reach], bridges: [Bridge]) -> List<Reach> {
  var groups = Groups { all: pieces.map(reach => Group { reach }) }, found = List<Reach>()
  follow(piece, span, bridges, edit groups, edit found)
  found
}

// Adds a piece's reach in each version of a span to `found`. A bridge that lasts for the whole span
// is joined once for all of it, and the others are passed on to its halves.
fn follow(
  piece: PieceId,
  span: Span,
  bridges: [Bridge],
  edit groups: Groups,
  edit found: List<Reach>,
) {
  joins_before = groups.joins.size
  var brief = List<Bridge>()
  for bridge in bridges {
    if bridge.span.from <= span.from and span.until <= bridge.span.until {
      groups.join(bridge.a, bridge.b)
    } else if bridge.span.from < span.until and span.from < bridge.span.until {
      brief.push(bridge)
    }
  }

  if brief.is_empty() {
    found.grow_by(span.until - span.from, groups.all[groups.root_of(piece)].reach)
  } else {
    middle = (span.from + span.until) / 2
    follow(piece, Span { ..span, until: middle }, brief, edit groups, edit found)
    follow(piece, Span { ..span, from: middle }, brief, edit groups, edit found)
  }

  groups.undo_to(joins_before)
}

// A union-find of the pieces, whose joins can be undone.
type Groups { all: List<Group>, joins: List<Join> = [] }

data Group { reach: Reach, parent: PieceId? = none }
data Join { child: PieceId, parent: PieceId, parent_reach: Reach }

fn Groups.root_of(self, piece: PieceId) -> PieceId {
  var root = piece
  while @all[root].parent is some(parent) { root = parent }
  root
}

// The smaller group goes under the larger, which keeps each root near.
fn Groups.join(edit self, a: PieceId, b: PieceId) {
  var child = @root_of(a), parent = @root_of(b)
  if child == parent { return }
  if @all[child].reach.totals.sites > @all[parent].reach.totals.sites {
    (child, parent) = (parent, child)
  }

  (added, before) = (@all[child].reach, @all[parent].reach)
  @joins.push(Join { child, parent, parent_reach: before })
  @all[child].parent = parent
  @all[parent].reach = Reach {
    has_transformer: before.has_transformer or added.has_transformer,
    totals: before.totals.plus(added.totals),
  }
}

fn Groups.undo_to(edit self, count: Size) {
  while @joins.size > count and @joins.pop() is some(join) {
    @all[join.child].parent = none
    @all[join.parent].reach = join.parent_reach
  }
}
