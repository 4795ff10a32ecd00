import ./diagnosis { BrokenPath, Overload, Problem }
import ./transaction { Ends }

// A crew that has made these edits on a snapshot. "+A B 5" adds a wire, "-A B" removes one, and a
// name alone adds a site: T1 is a transformer, P1 a pole, and "H1 3" a home with its load.
// "=H1 5" sets a load, and "/T1 9" or "/T1 none" a rating. "!P4" retires a site, "~" refreshes, and
// "?" checks.
fn crew_at(engine: Engine, snapshot: Version, edits: Str) -> Transaction {
  var transaction = Transaction("crew", snapshot)
  make_edits(engine, edit transaction, edits)
  transaction
}

fn make_edits(engine: Engine, edit transaction: Transaction, edits: Str) {
  for step in edits.split(',') {
    words = step.words().list()
    name = words[0]
    amount = words[words.size - 1].to_int() else 0
    match name[0] {
      '+' => transaction.add_wire(engine.history, Ends(name[1..], words[1]), amount)
      '-' => transaction.remove_wire(engine.history, Ends(name[1..], words[1]))
      '=' => transaction.set_load(engine.history, name[1..], amount)
      '/' => transaction.set_rating(engine.history, name[1..], words[1].to_int())
      '!' => transaction.retire(engine.history, name[1..])
      '~' => transaction.refresh(engine.history)
      '?' => {
        var checker = copy engine
        expect checker.check(edit transaction) is not none
      }
      'T' => transaction.add_site(engine.history, name, :transformer(none))
      'H' => transaction.add_site(engine.history, name, :home(amount))
      else => transaction.add_site(engine.history, name, :pole)
    }
  }
}

// T1 feeds two poles. P1 feeds H1 and the spur P3, and P2 feeds H2.
fn hillside() -> Engine {
  var engine = Engine()
  sites = "T1, T2, P1, P2, P3, P4, H1 4, H2 4, H3 4, H4 4"
  wires = "+T1 P1 10, +T1 P2 10, +P1 P3 10, +P1 H1 5, +P2 H2 5"
  expect engine.commit(crew_at(engine, 0, "{sites}, {wires}")) is :committed(1, _)
  engine
}

// Commits plans that were all made on version 1, and returns what happens to the last.
fn race(plans: [Str]) -> Outcome {
  var engine = hillside()
  for plan in plans[..plans.size - 1] {
    expect engine.commit(crew_at(engine, 1, plan)) is :committed(_, _)
  }

  engine.commit(crew_at(engine, 1, plans[plans.size - 1]))
}

fn refused(take problem: Problem, culprit: Version?) -> Outcome {
  :refused(Refusal { problem, culprit })
}

test "crews that change different wires both commit" {
  expect race(["+P3 H3 5", "+P2 H4 5"]) == :committed(3, 3)
}

test "a plan that's only valid with a newer commit is accepted" {
  expect race(["+T2 P4 10", "+P4 H3 5"]) is :committed(3, _)
}

test "the first crew to change a wire wins" {
  expect race(["-P1 P3", "-P3 P1, +P3 P1 20"]) == refused(:wire_clash(Ends("P1", "P3")), 2)
  expect race(["P5, +P5 P1 1", "P5, +P1 P5 1"]) == refused(:wire_clash(Ends("P1", "P5")), 2)
}

test "two crews may add the same site, but not different sites of one name" {
  expect race(["P5, +P5 P1 1", "P5, +P5 P4 1"]) is :committed(3, _)
  expect race(["P5", "P5"]) == :unchanged
  expect race(["H5 1", "H5 2"]) == refused(:site_clash("H5"), 2)
}

fn stranded(take sites: List<Text>, gaps: [Size]) -> Problem {
  :stranded(BrokenPath { sites, gaps: Set.of(gaps) })
}

fn overload(take path: List<Text>, load: i128, capacity: Int) -> Problem {
  :overload(Overload { path, load, capacity })
}

test "two wires that are harmless alone close a loop" {
  expect race(["+P3 P4 1", "+P2 H3 5", "+P1 P4 1"]) == refused(:loop(["P1", "P3", "P4", "P1"]), 2)
}

test "two wires that are harmless alone tie two transformers" {
  expect race(["+T2 P4 1", "+P2 P4 1"]) == refused(:tie(["T2", "P4", "P2", "T1"]), 2)
}

test "a home is hung on a spur that another crew cuts, in either order" {
  problem = stranded(["H3", "P3", "P1", "T1"], [1])
  expect race(["+P3 H3 5", "-P1 P3"]) == refused(problem, 2)
  expect race(["-P1 P3", "+P3 H3 5"]) == refused(problem, 2)
}

test "a home that is moved to a spur is reported with its new path" {
  expect race(["-P1 P3", "-P2 H2, +P3 H2 5"]) == refused(stranded(["H2", "P3", "P1", "T1"], [1]), 2)
}

test "two crews that each leave a home a wire can't take them all" {
  var engine = hillside()
  _ = engine.commit(crew_at(engine, 1, "+H2 P4 5"))
  expect engine.commit(crew_at(engine, 2, "-H2 P4")) is :committed(3, _)
  expect engine.commit(crew_at(engine, 2, "-H2 P2, +T2 P4 5"))
    == refused(stranded(["H2", "P4", "T2"], [0]), 3)
}

test "a home that loses its last wire is reported before an overload" {
  var engine = hillside()
  _ = engine.commit(crew_at(engine, 1, "+H2 P4 5"))
  expect engine.commit(crew_at(engine, 2, "-H2 P4")) is :committed(3, _)
  expect engine.commit(crew_at(engine, 2, "-H2 P2, +T2 P4 5, +P3 H3 1"))
    == refused(stranded(["H2", "P4", "T2"], [0]), 3)
}

test "a crew can disconnect a home by taking its last wire" {
  expect race(["-P2 H2"]) is :committed(2, _)
}

test "two homes that each fit overload a wire, in either order" {
  expect race(["+P3 H3 5", "+P1 H4 5"]) == refused(overload(["T1", "P1"], 12, 10), 2)
  expect race(["+P1 H4 5", "+P3 H3 5"]) == refused(overload(["T1", "P1"], 12, 10), 2)
}

test "a wire that another crew made thinner is overloaded" {
  expect race(["-T1 P1, +T1 P1 7", "+P3 H3 5"]) == refused(overload(["T1", "P1"], 8, 7), 2)
}

test "the culprit is neither a harmless commit nor one that was undone" {
  var engine = hillside()
  for plan in ["+P3 H3 5", "-P3 H3", "+P3 H3 6", "H5 1, +P1 H5 1", "+T2 P4 1"] {
    expect engine.commit(crew_at(engine, engine.history.latest(), plan)) is :committed(_, _)
  }

  expect engine.commit(crew_at(engine, 1, "+P1 H4 5")) == refused(overload(["T1", "P1"], 13, 10), 4)
}

// Commits plans one after another, and then one that was made on version 1.
fn after_each_of(plans: [Str], late_plan: Str) -> Outcome {
  var engine = hillside()
  for plan in plans {
    expect engine.commit(crew_at(engine, engine.history.latest(), plan)) is :committed(_, _)
  }

  engine.commit(crew_at(engine, 1, late_plan))
}

test "of several commits that changed a wire, the first since the snapshot is named" {
  expect after_each_of(["+T2 P4 1", "-P1 P3", "+P1 P3 10"], "-P1 P3")
    == refused(:wire_clash(Ends("P1", "P3")), 3)
}

test "a wire isn't overloaded until it has a supply" {
  expect after_each_of(["+T2 P4 10"], each("+P4 H3 3", "P5, +P5 P3 1, +P4 H3 3"))
    == refused(overload(["T2", "P4", "H3"], 4, 3), 2)
}

test "a wire isn't overloaded by homes that have another path" {
  expect after_each_of(["-P2 H2"], "+T2 H2 3") == refused(overload(["T2", "H2"], 4, 3), 2)
  expect after_each_of(["-P1 H1"], "+T1 H1 3") == refused(overload(["T1", "H1"], 4, 3), 2)
}

test "a loop on an earlier version doesn't count its homes twice" {
  expect after_each_of(["+P1 P4 1", "-P1 P4, +P1 H4 5"], "+P3 H3 5, +P3 P4 1")
    == refused(overload(["T1", "P1"], 12, 10), 3)
}

test "a stranded home is shown with the path that it had just before the culprit" {
  expect after_each_of(["-P1 P3, +P2 P3 10", "-P2 P3"], "+P3 H3 5")
    == refused(stranded(["H3", "P3", "P2", "T1"], [1]), 3)
}

test "nobody else is blamed for a plan's own fault" {
  expect race(["+P3 H3 5", "+P2 H4 3"]) == refused(overload(["T1", "P2", "H4"], 4, 3), none)
  expect race(["+P3 H3 5", "-T1 P2"]) == refused(stranded(["H2", "P2", "T1"], [1]), none)
  expect race(["+P3 H3 5", "+P4 H4 5"]) == refused(:dead_end("H4", "P4"), none)
}

test "the largest loads add up without overflow" {
  most = Int.max_value()
  expect race(["H5 {most}, H6 {most}, +T2 H5 {most}, +H5 H6 {most}"])
    == refused(overload(["T2", "H5"], i128(most) * 2, most), none)
}

test "a check looks only at the crew's own snapshot" {
  var engine = hillside()
  _ = engine.commit(crew_at(engine, 1, "-P1 P3, +T2 P4 10, H5 1"))
  expect engine.problem_on_snapshot(crew_at(engine, 1, "+P3 H3 5")) is none
  expect engine.problem_on_snapshot(crew_at(engine, 1, "+P4 H3 5")) == :dead_end("H3", "P4")
  expect engine.problem_on_snapshot(crew_at(engine, 1, "H5 6, +P2 H5 5"))
    == overload(["T1", "P2", "H5"], 6, 5)
}

test "one crew may raise a home's load while another moves it, if the new wire can take it" {
  expect race(["=H1 5", "-P1 H1, +P2 H1 5"]) is :committed(3, _)
  expect race(["-P1 H1, +P2 H1 5", "=H1 5"]) == :committed(3, 3)
  expect race(["-P1 H1, +P2 H1 4", "=H1 5"]) == refused(overload(["T1", "P2", "H1"], 5, 4), 2)
}

test "the first crew to change a site wins, even in the same way or if it's changed back" {
  expect race(["=H1 5", each("=H1 5", "=H1 3")]) == refused(:change_clash("H1"), 2)
  expect after_each_of(["=H2 5", "=H1 5", "=H1 4"], "=H1 3") == refused(:change_clash("H1"), 3)
  expect after_each_of(["=H2 5", "=H1 5"], "=H1 3, =H2 3") == refused(:change_clash("H2"), 2)
}

test "a load that's left as on the snapshot is no change" {
  expect race(["=H1 5", each("=H1 4", "=H1 3, =H1 4")]) == :unchanged
}

test "two crews' new sites are compared by their final values, in every version" {
  expect race(["H5 1", "H5 2, =H5 1"]) == :unchanged
  expect after_each_of(["H5 1", "=H5 2", "=H5 1"], "H5 1") == refused(:site_clash("H5"), 3)
  expect after_each_of(["H5 1", "=H5 2"], "H5 2") == refused(:site_clash("H5"), 2)
}

test "a check has its snapshot's loads, and the plan's own" {
  var engine = hillside()
  for plan in ["=H3 1, H5 6", "=H5 1"] {
    expect engine.commit(crew_at(engine, engine.history.latest(), plan)) is :committed(_, _)
  }

  expect engine.problem_on_snapshot(crew_at(engine, 1, "+P2 H3 3"))
    == overload(["T1", "P2", "H3"], 4, 3)
  expect engine.problem_on_snapshot(crew_at(engine, 1, "+P2 H3 3, =H3 3")) is none
  expect engine.problem_on_snapshot(crew_at(engine, 1, "H5 6, +P2 H5 5"))
    == overload(["T1", "P2", "H5"], 6, 5)
}

test "each earlier version is judged with its own loads" {
  problem = overload(["T1", "P1"], 11, 10)
  expect after_each_of(["=H1 5", "=H1 4", "=H1 5", "=H2 5"], "H5 6, +P3 H5 6")
    == refused(problem, 4)
  expect after_each_of(["=H3 7", "=H1 3", "=H1 4"], "+P3 H3 9") == refused(problem, 4)
  expect after_each_of(["=H1 3"], "H5 8, +P3 H5 8") == refused(problem, none)
}

test "the plan's own loads count on each earlier version" {
  expect after_each_of(["+P3 H3 5", "H5 2, +P3 H5 2", "=H5 1"], "=H1 5, -T1 P1, +T1 P1 8")
    == refused(overload(["T1", "P1"], 10, 8), 2)
}

test "a rating covers all of a transformer's wires, and is overloaded in either order" {
  expect race(["/T1 12", "+P3 H3 5"]) is :committed(3, _)
  expect race(["/T1 11", "+P3 H3 5"]) == refused(:over_rating("T1", 12, 11), 2)
  expect race(["+P3 H3 5", "/T1 11"]) == refused(:over_rating("T1", 12, 11), 2)
  expect race(["+P3 H3 5", "/T1 7"]) == refused(:over_rating("T1", 12, 7), none)
  expect race(["=H3 5", "T3, /T3 4, +T3 H3 9"]) == refused(:over_rating("T3", 5, 4), 2)
}

test "each earlier version is judged with its own ratings" {
  expect after_each_of(["/T1 11", "/T1 none", "/T1 10", "/T1 9"], "+P3 H3 5")
    == refused(:over_rating("T1", 12, 9), 4)
}

test "two crews' new transformers differ if their ratings do" {
  expect race(["T3, /T3 5", "T3, /T3 5"]) == :unchanged
  expect race(["T3, /T3 5", "T3"]) == refused(:site_clash("T3"), 2)
}

test "a transformer isn't overloaded by homes that have another supply" {
  expect after_each_of(["+T1 P4 1", "-T1 P2, -P2 H2"], "/T2 3, +T2 H2 9")
    == refused(:over_rating("T2", 4, 3), 3)
}

test "a transformer that's tied to another still supplies its other branches" {
  expect after_each_of(
    ["+P2 H3 5", "+P3 H4 5", "-P2 H3, -T1 P2, +T2 P4 1, -P2 H2"],
    "/T1 7, +T2 P2 9",
  ) == refused(:over_rating("T1", 8, 7), 3)
}

test "a wire can't end at a site that another crew retires, in either order" {
  problem: Problem = :retired_end(Ends("P2", "P4"), "P4")
  expect race(["!P4", "=H1 5", "+P2 P4 1"]) == refused(problem, 2)
  expect race(["+P2 P4 1", "=H1 5", "!P4"]) == refused(problem, 2)
}

test "a retired site is blamed on the commit since which its wire has been there" {
  expect after_each_of(["+P2 P4 1", "-P2 P4"], "!P4") is :committed(4, _)
  expect after_each_of(["+P2 P4 1", "-P2 P4", "+P2 P4 1", "-P2 P4, +P2 P4 2"], "!P4")
    == refused(:retired_end(Ends("P2", "P4"), "P4"), 4)
  expect after_each_of(["=H3 1", "!H3"], "+P2 H3 5")
    == refused(:retired_end(Ends("H3", "P2"), "H3"), 3)
}

test "retiring a site is a change to it" {
  expect race(["!H3", each("!H3", "=H3 1")]) == refused(:change_clash("H3"), 2)
  expect race(["/T2 1", "!T2"]) == refused(:change_clash("T2"), 2)
  expect after_each_of(["P5", "!P5"], "P5") == refused(:site_clash("P5"), 3)
}

test "a transformer that has been retired still supplies the earlier versions" {
  expect after_each_of(["+T2 P4 9", "=H1 5", "-T2 P4", "!T2"], "+P4 H3 5")
    == refused(:dead_end("H3", "P4"), none)
  expect after_each_of(["-T1 P2, +T2 P2 9", "-T2 P2, -P2 H2, !T2, !H2"], "+P2 H3 5")
    == refused(stranded(["H3", "P2", "T2"], [1]), 3)
}

// Commits others' plans one after another, and then one that began on version 1. Returns what its
// check says, and what happens to it.
fn checked_after(others: [Str], plan: Str) -> (Problem?, Outcome) {
  var engine = hillside()
  for other in others {
    expect engine.commit(crew_at(engine, engine.history.latest(), other)) is :committed(_, _)
  }

  var crew = crew_at(engine, 1, plan)
  (engine.check(edit crew), engine.commit(crew))
}

// A problem that's found by the check, and then by the commit.
fn found(problem: Problem, culprit: Version?) -> (Problem?, Outcome) {
  (problem, refused(problem, culprit))
}

fn is_accepted(answers: (Problem?, Outcome)) -> Bool { answers is (none, :committed(_, _)) }

test "a refresh doesn't let a crew overwrite a change that its own edit hides" {
  refreshes = each("~", "~, ~")
  wire: Problem = :wire_clash(Ends("P1", "P3"))
  expect checked_after(["=H1 5"], "=H1 3, {refreshes}") == found(:change_clash("H1"), 2)
  expect checked_after(["/T1 9", "/T1 none"], "/T1 8, {refreshes}") == found(:change_clash("T1"), 2)
  expect checked_after(["=H1 5", "!H3"], "=H3 1, {refreshes}") == found(:change_clash("H3"), 3)
  expect checked_after(["-P1 P3"], "-P1 P3, +P1 P3 20, {refreshes}") == found(wire, 2)
  expect checked_after(["-P1 P3"], "-P1 P3, {refreshes}") == found(wire, 2)
  expect checked_after(["H5 1"], "H5 2, {refreshes}") == found(:site_clash("H5"), 2)
  expect checked_after(["P5", "!P5"], "P5, {refreshes}") == found(:site_clash("P5"), 3)
}

test "an edit that's first made after a refresh clashes with nothing before it" {
  expect is_accepted(checked_after(["=H1 5", "-P1 P3"], "~, =H1 3, +P1 P3 20"))
}

test "a reported clash is settled by taking the snapshot's value, and by no other edit" {
  expect checked_after(["=H1 5"], "=H1 3, ~, ?, =H1 2") == found(:change_clash("H1"), 2)
  expect checked_after(["=H1 5"], "=H1 3, ~, ?, =H1 4") == found(:change_clash("H1"), 2)
  expect is_accepted(checked_after(["=H1 5"], "=H1 3, ~, ?, =H1 5, =H1 2"))
  expect checked_after(["!H3"], "=H3 1, ~, ?, !H3") == (none, :unchanged)

  expect checked_after(["+P3 P4 9"], "+P3 P4 1, ~, ?, -P3 P4")
    == found(:wire_clash(Ends("P3", "P4")), 2)
  expect checked_after(["+P3 P4 9"], "+P3 P4 1, ~, ?, -P3 P4, +P3 P4 9") == (none, :unchanged)
}

test "a wire that's settled as the crew already saw it still counts once" {
  expect is_accepted(checked_after(["+P3 P4 9"], "+P3 P4 1, ~, ?, !H3, +P3 P4 9, -P3 P4, !P4"))
  expect checked_after(["-P1 P3, +P3 P4 9"], "-P1 P3, ~, ?, !H3, -P1 P3, !P3") fails :still_wired(
    "P3"
  )
}

test "once a clash is settled, the same line is a mistake again" {
  expect checked_after(["-P1 P3"], "-P1 P3, ~, ?, -P1 P3, -P1 P3") fails :no_such_wire(_)
  expect checked_after(["!P4"], "!P4, ~, ?, !P4, !P4") fails :no_such_site("P4")
}

test "a retired transformer's clash is settled by its rating" {
  expect checked_after(["/T2 1"], "!T2, ~, ?, /T2 1") == (none, :unchanged)
  expect checked_after(["/T2 1"], "!T2, ~, ?, /T2 none") fails :no_such_site("T2")
}

test "a report lasts until a refresh moves the snapshot" {
  expect checked_after(["=H1 5"], "=H1 3, ~, ?, ~, =H1 5") == (none, :unchanged)

  var engine = hillside()
  expect engine.commit(crew_at(engine, 1, "=H1 5")) is :committed(2, _)
  var crew = crew_at(engine, 1, "=H1 3, ~, ?")
  expect engine.commit(crew_at(engine, 2, "P5")) is :committed(3, _)
  make_edits(engine, edit crew, "~, =H1 5")
  expect engine.commit(crew) == refused(:change_clash("H1"), 2)
}

test "a check doesn't see a clash that's newer than the last refresh" {
  var engine = hillside(), crew = crew_at(engine, 1, "-P1 P3, =H1 3, H5 2")
  expect engine.commit(crew_at(engine, 1, "-P1 P3")) is :committed(2, _)
  crew.refresh(engine.history)
  expect engine.commit(crew_at(engine, 2, "=H1 5, H5 1")) is :committed(3, _)
  expect engine.check(edit crew) == :wire_clash(Ends("P1", "P3"))
  expect engine.commit(crew) == refused(:site_clash("H5"), 3)
}

test "a wire that a refresh leaves at a retired site is the plan's own fault, and can be removed" {
  (other, plan) = each(("!P4", "+P2 P4 1"), ("+P2 P4 1", "!P4"))
  problem: Problem = :retired_end(Ends("P2", "P4"), "P4")
  expect checked_after([other], "{plan}, ~") == found(problem, none)
  expect is_accepted(checked_after([other], "{plan}, ~, -P2 P4, =H1 5"))

  var engine = hillside(), crew = crew_at(engine, 1, plan)
  expect engine.commit(crew_at(engine, 1, other)) is :committed(2, _)
  crew.refresh(engine.history)
  expect engine.commit(crew_at(engine, 2, "=H1 5")) is :committed(3, _)
  expect engine.commit(crew) == refused(problem, none)
}

test "a site that two crews added alike is the snapshot's after a refresh" {
  expect checked_after(["H5 1"], "H5 1, ~") == (none, :unchanged)
  expect is_accepted(checked_after(["H5 1"], "H5 1, +P3 H5 5, ~"))
  expect is_accepted(checked_after(["H5 1"], "H5 1, ~, =H5 2"))
  expect is_accepted(checked_after(["H5 1"], "H5 1, ~, !H5"))
  expect checked_after(["H5 1", "=H5 2"], "H5 1, ~") == found(:site_clash("H5"), 3)
}

// Two crews add H5 alike. One refreshes and makes some edits, the other then changes its load, and
// the first makes some more.
fn after_sharing(edits: Str, more: Str) -> Outcome {
  var engine = hillside()
  expect engine.commit(crew_at(engine, 1, "H5 1")) is :committed(2, _)
  var crew = crew_at(engine, 1, "H5 1, ~, {edits}")
  expect engine.commit(crew_at(engine, 2, "=H5 7")) is :committed(3, _)
  make_edits(engine, edit crew, more)
  engine.commit(crew)
}

test "a crew that has changed a site which both added has a clash over a changed site" {
  expect after_sharing(each("=H5 2", "!H5"), each("P5", "~")) == refused(:change_clash("H5"), 3)
  expect after_sharing(each("=H5 2", "!H5"), "~, ?, =H5 7") == :unchanged
}

test "a site which both added is still the plan's if the crew leaves it as it was" {
  edits = each("=H5 1", "=H5 2, =H5 1")
  expect after_sharing(edits, each("P5", "~")) == refused(:site_clash("H5"), 3)
  expect after_sharing(edits, each("~, =H5 7", "~, !H5")) == :unchanged
}

test "a crew whose site's name was taken can match that site, or give up its own" {
  other = "H5 1, +P3 H5 5"
  expect checked_after([other], "H5 2, ~, =H5 1") == (none, :unchanged)
  expect is_accepted(checked_after([other], "H5 2, ~, =H5 1, =H5 3"))
  expect checked_after([other], "H5 2, +P2 H5 5, ~, -P2 H5, !H5") == (none, :unchanged)
  expect checked_after([other], "H5 2, +P2 H5 5, ~, !H5") fails :still_wired("H5")
  expect checked_after([other], "H5 2, +P3 H5 6, ~, !H5") fails :still_wired("H5")
}

// The first crew hangs a spare pole on H2. The second feeds H2 through it, and takes the old feed.
// Returns a crew that took the spare wire in between, and has refreshed since.
fn crew_on_a_changed_feed(edit engine: Engine) -> Transaction {
  expect engine.commit(crew_at(engine, 1, "+H2 P4 5")) is :committed(2, _)
  var crew = crew_at(engine, 2, "-H2 P4")
  expect engine.commit(crew_at(engine, 2, "-P2 H2, +T2 P4 5")) is :committed(3, _)
  crew.refresh(engine.history)
  crew
}

test "a refresh doesn't let a plan take a last wire that wasn't the last when it was planned" {
  var engine = hillside(), crew = crew_on_a_changed_feed(edit engine)
  if each(false, true) {
    expect engine.commit(crew_at(engine, 3, "=H1 5")) is :committed(4, _)
    make_edits(engine, edit crew, each("~", "=H2 3", "-P1 P3, ~"))
  }

  expect (engine.check(edit crew), engine.commit(crew))
    == found(stranded(["H2", "P4", "T2"], [0]), none)
}

test "a crew can wire, retire or disconnect a home that a refresh has stranded" {
  var engine = hillside(), crew = crew_on_a_changed_feed(edit engine)
  make_edits(engine, edit crew, each("+P2 H2 5", "!H2", "+H2 P4 5, -H2 P4"))
  expect is_accepted((engine.check(edit crew), engine.commit(crew)))
}

test "a home that the crew disconnected or retired on purpose isn't stranded by a refresh" {
  expect is_accepted(checked_after(["=H1 5"], "-P2 H2, ~"))

  var engine = hillside(), crew = crew_at(engine, 1, "-P2 H2, !H2")
  expect engine.commit(crew_at(engine, 1, "+H2 P4 5")) is :committed(2, _)
  crew.refresh(engine.history)
  expect engine.commit(crew_at(engine, 2, "-H2 P4")) is :committed(3, _)
  expect engine.commit(crew) is :committed(4, _)
}

// A crew makes a plan while H2 has a spur to P4, and refreshes once another plan has been
// committed. Returns what its check says after some more edits, and what happens to it.
fn checked_at_spur(plan: Str, other: Str, more: Str) -> (Problem?, Outcome) {
  var engine = hillside()
  expect engine.commit(crew_at(engine, 1, "+H2 P4 5")) is :committed(2, _)
  expect engine.commit(crew_at(engine, 2, other)) is :committed(3, _)
  var crew = crew_at(engine, 2, "{plan}, ~, {more}")
  (engine.check(edit crew), engine.commit(crew))
}

const thicken_spur = "-H2 P4, +H2 P4 6"
const feed_by_spur = "-P2 H2, +T2 P4 5, -H2 P4, +H2 P4 6"

test "a try at settling that's too early, or has the wrong capacity, doesn't give up a home" {
  first_try = each("+H2 P4 6, -H2 P4", "?, +H2 P4 5, -H2 P4")
  expect checked_at_spur("-H2 P4", feed_by_spur, "{first_try}, ?, +H2 P4 6, -H2 P4")
    == found(stranded(["H2", "P4", "T2"], [0]), none)
}

test "once a kept home's clash is settled, removing any wire as its last strands it" {
  expect checked_at_spur("-H2 P4", thicken_spur, "?, +H2 P4 6, -H2 P4, -P2 H2")
    == found(stranded(["H2", "P2", "T1"], [0]), none)
}

test "a home that the crew disconnected on purpose isn't stranded by settling" {
  settle = "+H2 P4 6, -H2 P4"
  expect is_accepted(checked_at_spur("-H2 P4, -P2 H2", thicken_spur, "?, {settle}"))
  expect is_accepted(checked_at_spur("-H2 P4", thicken_spur, "?, -P2 H2, {settle}"))
}

test "a plan that settling leaves with no edit at a home doesn't strand it" {
  other = each("-H2 P4, -P2 H2", "-H2 P4, -P2 H2, !H2")
  expect checked_at_spur("-H2 P4", other, "?, -H2 P4") == (none, :unchanged)
}
