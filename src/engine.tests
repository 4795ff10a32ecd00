import ./diagnosis { BrokenPath, Overload, Problem }
import ./lines { actions }
import ./wire_edits { Ends }

// Version 1 of every race. T2, P4, H3 and H4 have no wires, and each home's load is 4.
//
//   H1 - P1 - T1 - P2 - H2
//        |
//        P3
const first_map = "transformer T1; transformer T2; pole P1; pole P2; pole P3; pole P4;"
  + "home H1 4; home H2 4; home H3 4; home H4 4;"
  + "add T1 P1 10; add T1 P2 10; add P1 P3 10; add P1 H1 5; add P2 H2 5"

// One crew's open plan, and the engine that other crews commit to meanwhile.
type Race { engine: Engine, plan: Transaction }

// A crew begins on version 1. Others commit their plans, and then it writes its own.
fn race(others: [Str], lines: Str) -> Race {
  var start = Race { engine: Engine(), plan: Transaction("crew", 1) }
  start.let_others_commit([first_map])
  start.then(others, lines)
}

// The same race, once more plans have been committed and the crew has written more lines.
fn Race.then(take self, others: [Str], lines: Str) -> Race {
  @let_others_commit(others)
  @write(lines)
  self
}

// Each plan is made on the newest version, unless it says `begin at`.
fn Race.let_others_commit(edit self, others: [Str]) {
  for lines in others {
    latest = @engine.history.latest()
    var other = Transaction("other", latest)
    write_lines(edit @engine, edit other, lines)
    expect @engine.commit(other) is :committed(version, _) and version == latest + 1
  }
}

fn Race.write(edit self, lines: Str) { write_lines(edit @engine, edit @plan, lines) }

// A `check` among the lines is there to report something, so it has to.
fn write_lines(edit engine: Engine, edit plan: Transaction, lines: Str) {
  for action in actions(lines) {
    match action {
      :begin(version) => plan = Transaction(plan.crew, engine.history.version_or_latest(version))
      :apply(wanted) => plan.apply(engine.history, wanted)
      :refresh => plan.refresh(engine.history)
      :check => expect engine.check(edit plan) is not none
      :commit | :abort => panic("the race ends a plan, and not its lines")
    }
  }
}

fn Race.check(edit self) -> Problem? { @engine.check(edit @plan) }

fn Race.commit(take self) -> Outcome { @engine.commit(@plan) }

fn Race.check_and_commit(take self) -> (Problem?, Outcome) { (@check(), @commit()) }

fn refused(take problem: Problem, culprit: Version?) -> Outcome {
  :refused(Refusal { problem, culprit })
}

test "crews that change different wires both commit" {
  expect race(["add P3 H3 5"], "add P2 H4 5").commit() == :committed(3, 3)
}

test "a plan that's only valid with a newer commit is accepted" {
  expect race(["add T2 P4 10"], "add P4 H3 5").commit() is :committed(3, _)
}

test "the first crew to change a wire wins" {
  expect race(["remove P1 P3"], "remove P3 P1; add P3 P1 20").commit()
    == refused(:wire_clash(Ends("P1", "P3")), 2)
  expect race(["pole P5; add P5 P1 1"], "pole P5; add P1 P5 1").commit()
    == refused(:wire_clash(Ends("P1", "P5")), 2)
}

test "two crews may add the same site, but not different sites of one name" {
  expect race(["pole P5; add P5 P1 1"], "pole P5; add P5 P4 1").commit() is :committed(3, _)
  expect race(["pole P5"], "pole P5").commit() == :unchanged
  expect race(["home H5 1"], "home H5 2").commit() == refused(:name_clash("H5"), 2)
}

fn stranded(take sites: List<Text>, gaps: [Size]) -> Problem {
  :stranded(BrokenPath { sites, gaps: Set.of(gaps) })
}

fn overload(take path: List<Text>, load: i128, capacity: Int) -> Problem {
  :overload(Overload { path, load, capacity })
}

test "two wires that are harmless alone close a loop" {
  expect race(["add P3 P4 1", "begin at 1; add P2 H3 5"], "add P1 P4 1").commit()
    == refused(:loop(["P1", "P3", "P4", "P1"]), 2)
}

test "two wires that are harmless alone tie two transformers" {
  expect race(["add T2 P4 1"], "add P2 P4 1").commit() == refused(:tie(["T2", "P4", "P2", "T1"]), 2)
}

test "a home is hung on a spur that another crew cuts, in either order" {
  problem = stranded(["H3", "P3", "P1", "T1"], [1])
  expect race(["add P3 H3 5"], "remove P1 P3").commit() == refused(problem, 2)
  expect race(["remove P1 P3"], "add P3 H3 5").commit() == refused(problem, 2)
}

test "a home that is moved to a spur is reported with its new path" {
  expect race(["remove P1 P3"], "remove P2 H2; add P3 H2 5").commit()
    == refused(stranded(["H2", "P3", "P1", "T1"], [1]), 2)
}

test "two crews that each leave a home a wire can't take them all" {
  expect race(["add H2 P4 5", "remove H2 P4"], "begin at 2; remove H2 P2; add T2 P4 5").commit()
    == refused(stranded(["H2", "P4", "T2"], [0]), 3)
}

test "a home that loses its last wire is reported before an overload" {
  plan = "begin at 2; remove H2 P2; add T2 P4 5; add P3 H3 1"
  expect race(["add H2 P4 5", "remove H2 P4"], plan).commit()
    == refused(stranded(["H2", "P4", "T2"], [0]), 3)
}

test "a crew can disconnect a home by taking its last wire" {
  expect race([], "remove P2 H2").commit() is :committed(2, _)
}

test "two homes that each fit overload a wire, in either order" {
  expect race(["add P3 H3 5"], "add P1 H4 5").commit() == refused(overload(["T1", "P1"], 12, 10), 2)
  expect race(["add P1 H4 5"], "add P3 H3 5").commit() == refused(overload(["T1", "P1"], 12, 10), 2)
}

test "a wire that another crew made thinner is overloaded" {
  expect race(["remove T1 P1; add T1 P1 7"], "add P3 H3 5").commit()
    == refused(overload(["T1", "P1"], 8, 7), 2)
}

test "the culprit is neither a harmless commit nor one that was undone" {
  others = ["add P3 H3 5", "remove P3 H3", "add P3 H3 6", "home H5 1; add P1 H5 1", "add T2 P4 1"]
  expect race(others, "add P1 H4 5").commit() == refused(overload(["T1", "P1"], 13, 10), 4)
}

test "of several commits that changed a wire, the first since the snapshot is named" {
  expect race(["add T2 P4 1", "remove P1 P3", "add P1 P3 10"], "remove P1 P3").commit()
    == refused(:wire_clash(Ends("P1", "P3")), 3)
}

test "a wire isn't overloaded until it has a supply" {
  expect race(["add T2 P4 10"], each("add P4 H3 3", "pole P5; add P5 P3 1; add P4 H3 3")).commit()
    == refused(overload(["T2", "P4", "H3"], 4, 3), 2)
}

test "a wire isn't overloaded by homes that have another path" {
  expect race(["remove P2 H2"], "add T2 H2 3").commit() == refused(overload(["T2", "H2"], 4, 3), 2)
  expect race(["remove P1 H1"], "add T1 H1 3").commit() == refused(overload(["T1", "H1"], 4, 3), 2)
}

test "a loop on an earlier version doesn't count its homes twice" {
  expect race(["add P1 P4 1", "remove P1 P4; add P1 H4 5"], "add P3 H3 5; add P3 P4 1").commit()
    == refused(overload(["T1", "P1"], 12, 10), 3)
}

test "a stranded home is shown with the path that it had just before the culprit" {
  expect race(["remove P1 P3; add P2 P3 10", "remove P2 P3"], "add P3 H3 5").commit()
    == refused(stranded(["H3", "P3", "P2", "T1"], [1]), 3)
}

test "nobody else is blamed for a plan's own fault" {
  expect race(["add P3 H3 5"], "add P2 H4 3").commit()
    == refused(overload(["T1", "P2", "H4"], 4, 3), none)
  expect race(["add P3 H3 5"], "remove T1 P2").commit()
    == refused(stranded(["H2", "P2", "T1"], [1]), none)
  expect race(["add P3 H3 5"], "add P4 H4 5").commit() == refused(:dead_end("H4", "P4"), none)
}

test "the largest loads add up without overflow" {
  most = Int.max_value()
  expect race([], "home H5 {most}; home H6 {most}; add T2 H5 {most}; add H5 H6 {most}").commit()
    == refused(overload(["T2", "H5"], i128(most) * 2, most), none)
}

test "a check looks only at the crew's own snapshot" {
  var crew = race(["remove P1 P3; add T2 P4 10; home H5 1"], "add P3 H3 5")
  expect crew.check() is none
  crew.write("begin at 1; add P4 H3 5")
  expect crew.check() == :dead_end("H3", "P4")
  crew.write("begin at 1; home H5 6; add P2 H5 5")
  expect crew.check() == overload(["T1", "P2", "H5"], 6, 5)
}

test "one crew may raise a home's load while another moves it, if the new wire can take it" {
  expect race(["load H1 5"], "remove P1 H1; add P2 H1 5").commit() is :committed(3, _)
  expect race(["remove P1 H1; add P2 H1 5"], "load H1 5").commit() == :committed(3, 3)
  expect race(["remove P1 H1; add P2 H1 4"], "load H1 5").commit()
    == refused(overload(["T1", "P2", "H1"], 5, 4), 2)
}

test "the first crew to change a site wins, even in the same way or if it's changed back" {
  expect race(["load H1 5"], each("load H1 5", "load H1 3")).commit()
    == refused(:site_clash("H1"), 2)
  expect race(["load H2 5", "load H1 5", "load H1 4"], "load H1 3").commit()
    == refused(:site_clash("H1"), 3)
  expect race(["load H2 5", "load H1 5"], "load H1 3; load H2 3").commit()
    == refused(:site_clash("H2"), 2)
}

test "a load that's left as on the snapshot is no change" {
  expect race(["load H1 5"], each("load H1 4", "load H1 3; load H1 4")).commit() == :unchanged
}

test "two crews' new sites are compared by their final values, in every version" {
  expect race(["home H5 1"], "home H5 2; load H5 1").commit() == :unchanged
  expect race(["home H5 1", "load H5 2", "load H5 1"], "home H5 1").commit()
    == refused(:name_clash("H5"), 3)
  expect race(["home H5 1", "load H5 2"], "home H5 2").commit() == refused(:name_clash("H5"), 2)
}

test "a check has its snapshot's loads, and the plan's own" {
  var crew = race(["load H3 1; home H5 6", "load H5 1"], "add P2 H3 3")
  expect crew.check() == overload(["T1", "P2", "H3"], 4, 3)
  crew.write("load H3 3")
  expect crew.check() is none
  crew.write("begin at 1; home H5 6; add P2 H5 5")
  expect crew.check() == overload(["T1", "P2", "H5"], 6, 5)
}

test "each earlier version is judged with its own loads" {
  problem = overload(["T1", "P1"], 11, 10)
  others = ["load H1 5", "load H1 4", "load H1 5", "load H2 5"]
  expect race(others, "home H5 6; add P3 H5 6").commit() == refused(problem, 4)
  expect race(["load H3 7", "load H1 3", "load H1 4"], "add P3 H3 9").commit()
    == refused(problem, 4)
  expect race(["load H1 3"], "home H5 8; add P3 H5 8").commit() == refused(problem, none)
}

test "the plan's own loads count on each earlier version" {
  others = ["add P3 H3 5", "home H5 2; add P3 H5 2", "load H5 1"]
  expect race(others, "load H1 5; remove T1 P1; add T1 P1 8").commit()
    == refused(overload(["T1", "P1"], 10, 8), 2)
}

test "a rating covers all of a transformer's wires, and is overloaded in either order" {
  expect race(["rate T1 12"], "add P3 H3 5").commit() is :committed(3, _)
  expect race(["rate T1 11"], "add P3 H3 5").commit() == refused(:over_rating("T1", 12, 11), 2)
  expect race(["add P3 H3 5"], "rate T1 11").commit() == refused(:over_rating("T1", 12, 11), 2)
  expect race(["add P3 H3 5"], "rate T1 7").commit() == refused(:over_rating("T1", 12, 7), none)
  expect race(["load H3 5"], "transformer T3; rate T3 4; add T3 H3 9").commit()
    == refused(:over_rating("T3", 5, 4), 2)
}

test "each earlier version is judged with its own ratings" {
  expect race(["rate T1 11", "rate T1 none", "rate T1 10", "rate T1 9"], "add P3 H3 5").commit()
    == refused(:over_rating("T1", 12, 9), 4)
}

test "two crews' new transformers differ if their ratings do" {
  expect race(["transformer T3; rate T3 5"], "transformer T3; rate T3 5").commit() == :unchanged
  expect race(["transformer T3; rate T3 5"], "transformer T3").commit()
    == refused(:name_clash("T3"), 2)
}

test "a transformer isn't overloaded by homes that have another supply" {
  expect race(["add T1 P4 1", "remove T1 P2; remove P2 H2"], "rate T2 3; add T2 H2 9").commit()
    == refused(:over_rating("T2", 4, 3), 3)
}

test "a transformer that's tied to another still supplies its other branches" {
  last = "remove P2 H3; remove T1 P2; add T2 P4 1; remove P2 H2"
  expect race(["add P2 H3 5", "add P3 H4 5", last], "rate T1 7; add T2 P2 9").commit()
    == refused(:over_rating("T1", 8, 7), 3)
}

test "a wire can't end at a site that another crew retires, in either order" {
  problem: Problem = :retired_end(Ends("P2", "P4"), "P4")
  expect race(["retire P4", "begin at 1; load H1 5"], "add P2 P4 1").commit() == refused(problem, 2)
  expect race(["add P2 P4 1", "begin at 1; load H1 5"], "retire P4").commit() == refused(problem, 2)
}

test "a retired site is blamed on the commit since which its wire has been there" {
  expect race(["add P2 P4 1", "remove P2 P4"], "retire P4").commit() is :committed(4, _)
  others = ["add P2 P4 1", "remove P2 P4", "add P2 P4 1", "remove P2 P4; add P2 P4 2"]
  expect race(others, "retire P4").commit() == refused(:retired_end(Ends("P2", "P4"), "P4"), 4)
  expect race(["load H3 1", "retire H3"], "add P2 H3 5").commit()
    == refused(:retired_end(Ends("H3", "P2"), "H3"), 3)
}

test "retiring a site is a change to it" {
  expect race(["retire H3"], each("retire H3", "load H3 1")).commit()
    == refused(:site_clash("H3"), 2)
  expect race(["rate T2 1"], "retire T2").commit() == refused(:site_clash("T2"), 2)
  expect race(["pole P5", "retire P5"], "pole P5").commit() == refused(:name_clash("P5"), 3)
}

test "a transformer that has been retired still supplies the earlier versions" {
  expect race(["add T2 P4 9", "load H1 5", "remove T2 P4", "retire T2"], "add P4 H3 5").commit()
    == refused(:dead_end("H3", "P4"), none)
  others = ["remove T1 P2; add T2 P2 9", "remove T2 P2; remove P2 H2; retire T2; retire H2"]
  expect race(others, "add P2 H3 5").commit() == refused(stranded(["H3", "P2", "T2"], [1]), 3)
}

// A problem that's found by the check, and then by the commit.
fn found(problem: Problem, culprit: Version?) -> (Problem?, Outcome) {
  (problem, refused(problem, culprit))
}

fn is_accepted(answers: (Problem?, Outcome)) -> Bool { answers is (none, :committed(_, _)) }

test "a refresh doesn't let a crew overwrite a change that its own edit hides" {
  refreshes = each("refresh", "refresh; refresh")
  wire: Problem = :wire_clash(Ends("P1", "P3"))
  expect race(["load H1 5"], "load H1 3; {refreshes}").check_and_commit()
    == found(:site_clash("H1"), 2)
  expect race(["rate T1 9", "rate T1 none"], "rate T1 8; {refreshes}").check_and_commit()
    == found(:site_clash("T1"), 2)
  expect race(["load H1 5", "retire H3"], "load H3 1; {refreshes}").check_and_commit()
    == found(:site_clash("H3"), 3)
  expect race(["remove P1 P3"], "remove P1 P3; add P1 P3 20; {refreshes}").check_and_commit()
    == found(wire, 2)
  expect race(["remove P1 P3"], "remove P1 P3; {refreshes}").check_and_commit() == found(wire, 2)
  expect race(["home H5 1"], "home H5 2; {refreshes}").check_and_commit()
    == found(:name_clash("H5"), 2)
  expect race(["pole P5", "retire P5"], "pole P5; {refreshes}").check_and_commit()
    == found(:name_clash("P5"), 3)
}

test "an edit that's first made after a refresh clashes with nothing before it" {
  crew = race(["load H1 5", "remove P1 P3"], "refresh; load H1 3; add P1 P3 20")
  expect is_accepted(crew.check_and_commit())
}

test "a reported clash is settled by taking the snapshot's value, and by no other edit" {
  load = race(["load H1 5"], "load H1 3; refresh; check")
  expect load.then([], "load H1 2").check_and_commit() == found(:site_clash("H1"), 2)
  expect load.then([], "load H1 4").check_and_commit() == found(:site_clash("H1"), 2)
  expect is_accepted(load.then([], "load H1 5; load H1 2").check_and_commit())
  expect race(["retire H3"], "load H3 1; refresh; check; retire H3").check_and_commit()
    == (none, :unchanged)

  wire = race(["add P3 P4 9"], "add P3 P4 1; refresh; check; remove P3 P4")
  expect wire.check_and_commit() == found(:wire_clash(Ends("P3", "P4")), 2)
  expect wire.then([], "add P3 P4 9").check_and_commit() == (none, :unchanged)
}

test "a wire that's settled as the crew already saw it still counts once" {
  var crew = race(["add P3 P4 9"], "add P3 P4 1; refresh; check; retire H3")
  crew.write("add P3 P4 9; remove P3 P4; retire P4")
  expect is_accepted(crew.check_and_commit())

  crew = race(["remove P1 P3; add P3 P4 9"], "remove P1 P3; refresh; check; retire H3")
  expect crew.write("remove P1 P3; retire P3") fails :still_wired("P3")
}

test "once a clash is settled, the same line is a mistake again" {
  var crew = race(["remove P1 P3"], "remove P1 P3; refresh; check; remove P1 P3")
  expect crew.write("remove P1 P3") fails :no_such_wire(_)

  crew = race(["retire P4"], "retire P4; refresh; check; retire P4")
  expect crew.write("retire P4") fails :no_such_site("P4")
}

test "a retired transformer's clash is settled by its rating" {
  expect race(["rate T2 1"], "retire T2; refresh; check; rate T2 1").check_and_commit()
    == (none, :unchanged)
  expect race(["rate T2 1"], "retire T2; refresh; check; rate T2 none") fails :no_such_site("T2")
}

test "a report lasts until a refresh moves the snapshot" {
  reported = race(["load H1 5"], "load H1 3; refresh; check")
  expect reported.then([], "refresh; load H1 5").check_and_commit() == (none, :unchanged)
  expect reported.then(["pole P5"], "refresh; load H1 5").commit() == refused(:site_clash("H1"), 2)
}

test "a check doesn't see a clash that's newer than the last refresh" {
  var crew = race(["remove P1 P3"], "remove P1 P3; load H1 3; home H5 2; refresh")
  crew.let_others_commit(["load H1 5; home H5 1"])
  expect crew.check() == :wire_clash(Ends("P1", "P3"))
  expect crew.commit() == refused(:name_clash("H5"), 3)
}

test "a wire that a refresh leaves at a retired site is the plan's own fault, and can be removed" {
  (other, plan) = each(("retire P4", "add P2 P4 1"), ("add P2 P4 1", "retire P4"))
  problem: Problem = :retired_end(Ends("P2", "P4"), "P4")
  var crew = race([other], "{plan}; refresh")
  expect crew.check_and_commit() == found(problem, none)
  expect is_accepted(crew.then([], "remove P2 P4; load H1 5").check_and_commit())

  crew.let_others_commit(["load H1 5"])
  expect crew.commit() == refused(problem, none)
}

test "a site that two crews added alike is the snapshot's after a refresh" {
  expect race(["home H5 1"], "home H5 1; refresh").check_and_commit() == (none, :unchanged)
  expect is_accepted(race(["home H5 1"], "home H5 1; add P3 H5 5; refresh").check_and_commit())
  expect is_accepted(race(["home H5 1"], "home H5 1; refresh; load H5 2").check_and_commit())
  expect is_accepted(race(["home H5 1"], "home H5 1; refresh; retire H5").check_and_commit())
  expect race(["home H5 1", "load H5 2"], "home H5 1; refresh").check_and_commit()
    == found(:name_clash("H5"), 3)
}

test "a crew that has changed a site which both added has a clash over a changed site" {
  crew = race(["home H5 1"], "home H5 1; refresh; {each("load H5 2", "retire H5")}")
  expect crew.then(["load H5 7"], each("pole P5", "refresh")).commit()
    == refused(:site_clash("H5"), 3)
  expect crew.then(["load H5 7"], "refresh; check; load H5 7").commit() == :unchanged
}

test "a site which both added is still the plan's if the crew leaves it as it was" {
  crew = race(["home H5 1"], "home H5 1; refresh; {each("load H5 1", "load H5 2; load H5 1")}")
  expect crew.then(["load H5 7"], each("pole P5", "refresh")).commit()
    == refused(:name_clash("H5"), 3)
  expect crew.then(["load H5 7"], each("refresh; load H5 7", "refresh; retire H5")).commit()
    == :unchanged
}

test "a crew whose site's name was taken can match that site, or give up its own" {
  other = "home H5 1; add P3 H5 5"
  expect race([other], "home H5 2; refresh; load H5 1").check_and_commit() == (none, :unchanged)
  expect is_accepted(race([other], "home H5 2; refresh; load H5 1; load H5 3").check_and_commit())
  expect race([other], "home H5 2; add P2 H5 5; refresh; remove P2 H5; retire H5")
      .check_and_commit()
    == (none, :unchanged)
  expect race([other], "home H5 2; add P2 H5 5; refresh; retire H5") fails :still_wired("H5")
  expect race([other], "home H5 2; add P3 H5 6; refresh; retire H5") fails :still_wired("H5")
}

// Plans at a spur from H2 to P4. To feed H2 by it is to take away the home's other wire.
const hang_spur = "add H2 P4 5"
const feed_by_spur = "remove P2 H2; add T2 P4 5"
const thicken_spur = "remove H2 P4; add H2 P4 6"
const take_spur = "begin at 2; remove H2 P4"

test "a refresh doesn't let a plan take a last wire that wasn't the last when it was planned" {
  var crew = race([hang_spur, feed_by_spur], "{take_spur}; refresh")
  if each(false, true) {
    crew = crew.then(["load H1 5"], each("refresh", "load H2 3", "remove P1 P3; refresh"))
  }

  expect crew.check_and_commit() == found(stranded(["H2", "P4", "T2"], [0]), none)
}

test "a crew can wire, retire or disconnect a home that a refresh has stranded" {
  way_out = each("add P2 H2 5", "retire H2", "add H2 P4 5; remove H2 P4")
  crew = race([hang_spur, feed_by_spur], "{take_spur}; refresh; {way_out}")
  expect is_accepted(crew.check_and_commit())
}

test "a home that the crew disconnected or retired on purpose isn't stranded by a refresh" {
  expect is_accepted(race(["load H1 5"], "remove P2 H2; refresh").check_and_commit())

  var crew = race([hang_spur], "remove P2 H2; retire H2; refresh")
  crew.let_others_commit(["remove H2 P4"])
  expect crew.commit() is :committed(4, _)
}

test "a try at settling that's too early, or has the wrong capacity, doesn't give up a home" {
  first_try = each("add H2 P4 6; remove H2 P4", "check; add H2 P4 5; remove H2 P4")
  var crew = race([hang_spur, "{feed_by_spur}; {thicken_spur}"], "{take_spur}; refresh")
  crew.write("{first_try}; check; add H2 P4 6; remove H2 P4")
  expect crew.check_and_commit() == found(stranded(["H2", "P4", "T2"], [0]), none)
}

test "once a kept home's clash is settled, removing any wire as its last strands it" {
  var crew = race([hang_spur, thicken_spur], "{take_spur}; refresh; check")
  crew.write("add H2 P4 6; remove H2 P4; remove P2 H2")
  expect crew.check_and_commit() == found(stranded(["H2", "P2", "T1"], [0]), none)
}

test "a home that the crew disconnected on purpose isn't stranded by settling" {
  disconnect = each("remove P2 H2; refresh; check", "refresh; check; remove P2 H2")
  crew = race([hang_spur, thicken_spur], "{take_spur}; {disconnect}; add H2 P4 6; remove H2 P4")
  expect is_accepted(crew.check_and_commit())
}

test "a plan that settling leaves with no edit at a home doesn't strand it" {
  other = each("remove H2 P4; remove P2 H2", "remove H2 P4; remove P2 H2; retire H2")
  crew = race([hang_spur, other], "{take_spur}; refresh; check; remove H2 P4")
  expect crew.check_and_commit() == (none, :unchanged)
}
