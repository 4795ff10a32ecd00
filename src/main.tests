// These tests run the real main on a simulated machine.
import server/scenarios {
  CommandResult, becomes_true, check_all_or_nothing, check_concurrent, run_command, start_command,
}

const hillside: [u8] = embed "../examples/hillside.txt"
const collisions: [u8] = embed "../examples/collisions.txt"

// Runs a scene in which the store `map` holds the hillside as version 1.
fn with_hillside(scene: fn()) {
  scenarios.run(main, autostart: false, () => {
    expect run_command("init map") == CommandResult {}
    expect run_command("run map", input: hillside).exit_code == 0
    scene()
  })
}

// Runs a script whose lines are separated by semicolons.
fn run_lines(lines: Str) -> CommandResult {
  run_command("run map", input: lines.replace(";", "\n"))
}

fn failure(exit_code: Int, message: Str) -> CommandResult {
  CommandResult { exit_code, stderr: "rewire: {message}\n" }
}

test "plans that are sound alone collide" with scenarios {
  with_hillside(() => {
    scenarios.write_file("plans", collisions)
    stdout = """
      ann: began on version 1
      bob: began on version 1
      cat: began on version 1
      dan: began on version 1
      eve: began on version 1
      fay: began on version 1
      ann: committed version 2 (5 sites rechecked)
      bob: sound on its snapshot
      bob: refused: stranded home: H4 - P3 -x- P2 - P1 - T1
        collides with version 2, committed by ann
      cat: refused: overload: T1 - P1, where wire T1 - P1 would carry 18 of 15
        collides with version 2, committed by ann
      dan: committed version 3 (3 sites rechecked)
      eve: refused: loop between transformers: T2 - P4 - P5 - P3 - P2 - P1 - T1
        collides with version 3, committed by dan
      fay: committed version 4 (5 sites rechecked)

      """
    expect run_command("run map plans") == CommandResult { exit_code: 1, stdout }
  })
}

test "a crew can begin on an older version, in a later run" with scenarios {
  with_hillside(() => {
    expect run_lines("ann begin; ann remove P2 P3; ann commit").exit_code == 0
    stdout = """
      bob: began on version 1
      bob: refused: wire P2 - P3 has been changed since the snapshot
        collides with version 2, committed by ann

      """
    expect run_lines("bob begin at 1; bob remove P3 P2; bob commit")
      == CommandResult { exit_code: 1, stdout }
  })
}

test "a plan's own fault, an abort and an empty commit store nothing" with scenarios {
  with_hillside(() => {
    stdout = """
      ann: began on version 1
      ann: unsound on its snapshot: loop: P1 - P2 - P3 - P1
      ann: aborted
      ann: began on version 1
      ann: refused: stranded home: H4 - P5 leads to no transformer
        the plan has this fault on its own snapshot
      ann: began on version 1
      ann: nothing to commit

      """
    lines = "ann begin; ann add P1 P3 5; ann check; ann abort;"
      + "ann begin; ann home H4 1; ann add H4 P5 5; ann commit; ann begin; ann commit"
    expect run_lines(lines) == CommandResult { exit_code: 1, stdout }
  })
}

test "a check that finds a fault doesn't change the exit code" with scenarios {
  with_hillside(() => {
    stdout = """
      ann: began on version 1
      ann: unsound on its snapshot: loop: P1 - P2 - P3 - P1
      ann: aborted

      """
    expect run_lines("ann begin; ann add P1 P3 5; ann check; ann abort") == CommandResult { stdout }
  })
}

table Slip   | lines: Str                   | message: Str {
  syntax     | "ann pole; ann commit"       | "line 2: expected CREW pole NAME"
  no_site    | "ann add P1 P9 5"            | "line 2: there's no site named P9"
  no_wire    | ";ann remove P1 P3"          | "line 3: there's no wire P1 - P3"
  no_home    | "ann load P1 5"              | "line 2: P1 isn't a home"
  no_rating  | "ann rate H1 5"              | "line 2: H1 isn't a transformer"
  wired      | "ann retire P3"              | "line 2: P3 can't be retired while it has a wire"
  retired    | "ann retire P5; ann pole P5" | "line 3: P5 has been retired, and its name can't be used again"
  not_begun  | "bob commit"                 | "line 2: bob hasn't begun a transaction"
  begun      | "ann begin"                  | "line 2: ann already has a transaction open"
  no_version | "bob begin at 2"             | "line 2: there's no version 2: the newest is 1"
  unfinished | "ann pole P9"                | "the script ended before ann committed, so that plan wasn't stored"
}

test "a mistake stops the script, and names its line" with scenarios {
  slip = each(Slip.all)
  with_hillside(() => {
    expect run_lines("ann begin; {slip.lines}")
      == CommandResult { ..failure(2, slip.message), stdout: "ann: began on version 1\n" }
  })
}

test "trouble with the files has its own exit code" with scenarios {
  with_hillside(() => {
    expect run_command("init map") == failure(3, "there's already a store in that folder")
    expect run_command("run nap") == failure(3, "there's no store in that folder (init makes one)")
    expect run_command("run map plans") == failure(3, "\"plans\": no such file or folder")

    log = scenarios.read_file("map/commits.log") else panic("the store has a log")
    scenarios.write_file("map/commits.log", log.replace("H3", "H9"))
    expect run_command("run map") == failure(3, "the store is damaged: version 1 can't be read")
  })
}

test "a store whose log has been emptied is damaged, and not absent" with scenarios {
  with_hillside(() => {
    scenarios.write_file("map/commits.log", "")
    expect run_command("show map")
      == failure(3, "the store is damaged, or commits.log isn't a store's log")
  })
}

// Version 1 supplies one of two homes, and version 2 swaps them and adds a pole.
fn with_two_versions(scene: fn()) {
  scenarios.run(main, autostart: false, () => {
    expect run_command("init map") == CommandResult {}
    lines = "a begin; a transformer T; a pole P; a home H 4; a home G 2; a add T P 9; a add P H 5;"
      + "a commit; b begin; b remove P H; b add G P 3; b pole Q; b commit"
    expect run_lines(lines).exit_code == 0
    scene()
  })
}

test "show lists the map at any version" with scenarios {
  with_two_versions(() => {
    expect run_command("show map").stdout == """
      version 2
      transformer T, supplying 2
      pole P
      home H, load 4, not connected
      home G, load 2
      pole Q
      wire T - P carries 2 of 9
      wire P - G carries 2 of 3

      """
    expect run_command("show map --at 1").stdout == """
      version 1
      transformer T, supplying 4
      pole P
      home H, load 4
      home G, load 2, not connected
      wire T - P carries 4 of 9
      wire P - H carries 4 of 5

      """
    expect run_command("show map --at 0") == CommandResult { stdout: "version 0\n" }
    expect run_command("show map --at 3") == failure(2, "there's no version 3: the newest is 2")
  })
}

test "path lists the wires that supply a site" with scenarios {
  with_two_versions(() => {
    expect run_command("path map H --at 1").stdout
      == "H is supplied by T\nwire T - P carries 4 of 9\nwire P - H carries 4 of 5\n"
    expect run_command("path map H") == CommandResult { stdout: "H has no supply\n" }
    expect run_command("path map Q --at 1") == failure(2, "there's no site named Q")
  })
}

test "a retired site is only on the versions before" with scenarios {
  with_two_versions(() => {
    before = run_command("show map")
    expect run_lines("c begin; c retire H; c commit").exit_code == 0
    expect run_command("show map").stdout
      == before.stdout
        .replace("version 2", "version 3")
        .replace("home H, load 4, not connected\n", "")
    expect run_command("show map --at 2") == before
    expect run_command("path map H") == failure(2, "there's no site named H")
    expect run_command("path map H --at 2") == CommandResult { stdout: "H has no supply\n" }
  })
}

test "log lists the commits" with scenarios {
  with_two_versions(() => {
    expect run_command("log map").stdout == """
      version 1 by a, planned on version 0
        new transformer T
        new pole P
        new home H, load 4
        new home G, load 2
        wire P - T has capacity 9
        wire H - P has capacity 5
      version 2 by b, planned on version 1
        new pole Q
        wire H - P is removed
        wire G - P has capacity 3

      """
  })
}

test "log lists changed sites in name order, between the new sites and the wires" with scenarios {
  with_two_versions(() => {
    lines = "c begin; c remove G P; c load H 7; c load G 1; c home F 1; c load F 3; c commit"
    expect run_lines(lines).exit_code == 0
    expect run_command("log map").stdout.ends_with("""
      version 3 by c, planned on version 2
        new home F, load 3
        home G has load 1
        home H has load 7
        wire G - P is removed

      """)
  })
}

// Runs that may overlap. Each plan collides with another, and names its snapshot so that the
// output doesn't depend on when it begins.
table Overlapping | arguments: Str | lines: Str {
  hang_home       | "run map"      | "a begin at 1; a home H4 5; a add P3 H4 8; a commit"
  add_load        | "run map"      | "b begin at 1; b home H5 5; b add P1 H5 8; b commit"
  cut_spur        | "run map"      | "c begin at 1; c remove P2 P3; c commit"
  show            | "show map"     | ""
}

test "two runs at once act as if one ran after the other" with scenarios {
  set_time_limit(120s)
  (first, second) = (each(Overlapping.all), each(Overlapping.all))
  with_hillside(
    () => check_concurrent(
      first.arguments,
      second.arguments,
      reads: ["log map", "show map"],
      first_input: first.lines.replace(";", "\n"),
      second_input: second.lines.replace(";", "\n"),
    )
  )
}

// Pairs of plans that can't both commit, because of what one does to a site.
table Rivals | first: Str    | second: Str {
  same_load  | "a load H1 5" | "b load H1 6"
  rating     | "a rate T1 9" | "b load H2 6"
  retirement | "a retire P5" | "b add P4 P5 1"
}

test "two runs that change sites at once act as if one ran after the other" with scenarios {
  set_time_limit(120s)
  rivals = each(Rivals.all)
  with_hillside(
    () => check_concurrent(
      "run map",
      "run map",
      reads: ["log map", "show map"],
      first_input: "a begin at 1\n{rivals.first}\na commit\n",
      second_input: "b begin at 1\n{rivals.second}\nb commit\n",
    )
  )
}

test "a crew that is still planning holds nobody up, and keeps its snapshot" with scenarios {
  with_hillside(() => {
    bob = start_command("run map")
    bob.type_text("bob begin\n")
    expect becomes_true(1s, () => bob.stdout() == "bob: began on version 1\n")
    expect run_lines("ann begin; ann home H4 5; ann add P3 H4 8; ann commit").exit_code == 0

    bob.type_text("bob remove P2 P3\nbob check\nbob commit\n")
    bob.close_input()
    expect bob.wait_for_exit(1s) == 1
    expect bob.stdout() == """
      bob: began on version 1
      bob: sound on its snapshot
      bob: refused: stranded home: H4 - P3 -x- P2 - P1 - T1
        collides with version 2, committed by ann

      """
  })
}

test "whatever fails, a commit is stored whole or not at all" with scenarios {
  set_time_limit(120s)
  with_hillside(
    () => check_all_or_nothing(
      "run map",
      input: "a begin\na remove P1 H1\na add P4 H1 8\na commit\n",
      reads: ["log map", "show map"],
      ignored_files: ["map/commits.log", "map/synced"],
    )
  )
}

test "whatever fails, a store is made whole or not at all" with scenarios {
  scenarios.run(main, autostart: false, () => check_all_or_nothing("init map", reads: ["show map"]))
}

// The hillside, as it was stored before sites could change.
const old_log: List<Text> = [
  "rewire commit log, format 1\n",
  `8e6cd162 {"version":1,"crew":"survey","snapshot":0,`,
  `"sites":[{"name":"T1","kind":"transformer"},{"name":"T2","kind":"transformer"},`,
  `{"name":"P1","kind":"pole"},{"name":"P2","kind":"pole"},{"name":"P3","kind":"pole"},`,
  `{"name":"P4","kind":"pole"},{"name":"P5","kind":"pole"},{"name":"H1","kind":{"home":4}},`,
  `{"name":"H2","kind":{"home":4}},{"name":"H3","kind":{"home":6}}],`,
  `"wires":[{"a":"P1","b":"T1","capacity":15},{"a":"P1","b":"P2","capacity":15},`,
  `{"a":"P2","b":"P3","capacity":10},{"a":"P4","b":"T2","capacity":20},`,
  `{"a":"H1","b":"P1","capacity":8},{"a":"H2","b":"P2","capacity":8},`,
  `{"a":"H3","b":"P4","capacity":8}]}`,
  "\n",
]

// Runs a scene in which the store `map` began as that old one, and has had some scripts run on it.
// What each of them prints has a test of its own.
fn with_old_store(scripts: [Str], scene: fn()) {
  scenarios.run(main, autostart: false, () => {
    expect run_command("init map") == CommandResult {}
    scenarios.write_file("map/commits.log", old_log.join(""))
    for lines in scripts { expect run_lines(lines).stderr == "" }
    scene()
  })
}

const change_loads = "ann begin; bob begin; cat begin; dan begin; eve begin; fay begin;"
  + "ann load H1 8; ann commit; bob load H2 8; bob check; bob commit; cat load H1 8; cat commit;"
  + "dan remove P1 H1; dan add P4 H1 6; dan commit; eve remove P1 H1; eve add P4 H1 8; eve commit;"
  + "fay load H1 5; fay load H1 4; fay commit"

test "crews change loads, and collide over them" with scenarios {
  with_old_store([], () => {
    stdout = """
      ann: began on version 1
      bob: began on version 1
      cat: began on version 1
      dan: began on version 1
      eve: began on version 1
      fay: began on version 1
      ann: committed version 2 (3 sites rechecked)
      bob: sound on its snapshot
      bob: refused: overload: T1 - P1, where wire T1 - P1 would carry 16 of 15
        collides with version 2, committed by ann
      cat: refused: site H1 has been changed since the snapshot
        collides with version 2, committed by ann
      dan: refused: overload: T2 - P4 - H1, where wire P4 - H1 would carry 8 of 6
        collides with version 2, committed by ann
      eve: committed version 3 (5 sites rechecked)
      fay: nothing to commit

      """
    expect run_lines(change_loads) == CommandResult { exit_code: 1, stdout }
  })
}

const rate_transformers = "ann begin; bob begin; cat begin; dan begin; eve begin; fay begin;"
  + "ann rate T2 16; ann commit; bob home H4 3; bob add T2 H4 8; bob check; bob commit;"
  + "cat load H3 8; cat commit; dan rate T2 30; dan commit; eve home H5 1; eve add P4 H5 8;"
  + "eve commit; fay rate T1 3; fay check; fay commit; gus begin; gus load H3 9; gus commit"

test "crews rate transformers, and collide over the ratings" with scenarios {
  with_old_store([change_loads], () => {
    stdout = """
      ann: began on version 3
      bob: began on version 3
      cat: began on version 3
      dan: began on version 3
      eve: began on version 3
      fay: began on version 3
      ann: committed version 4 (1 site rechecked)
      bob: sound on its snapshot
      bob: refused: overload: transformer T2 would supply 17 of 16
        collides with version 4, committed by ann
      cat: committed version 5 (3 sites rechecked)
      dan: refused: site T2 has been changed since the snapshot
        collides with version 4, committed by ann
      eve: refused: overload: transformer T2 would supply 17 of 16
        collides with version 5, committed by cat
      fay: unsound on its snapshot: overload: transformer T1 would supply 4 of 3
      fay: refused: overload: transformer T1 would supply 4 of 3
        the plan has this fault on its own snapshot
      gus: began on version 5
      gus: refused: overload: T2 - P4 - H3, where wire P4 - H3 would carry 9 of 8
        the plan has this fault on its own snapshot

      """
    expect run_lines(rate_transformers) == CommandResult { exit_code: 1, stdout }
  })
}

const retire_sites = "ann begin; bob begin; cat begin; dan begin; eve begin; fay begin;"
  + "ann home H4 9; ann load H4 2; ann add P3 H4 8; ann commit; bob remove P2 P3; bob retire P3;"
  + "bob commit; cat retire P5; cat commit; dan add P4 P5 10; dan commit; eve retire P5;"
  + "eve commit; gus begin; gus transformer T3; gus rate T3 20; gus pole P9; gus retire P9;"
  + "gus rate T2 none; gus remove P3 H4; gus retire H4; gus commit; fay home H4 2; fay commit"

test "crews retire sites, and collide over them" with scenarios {
  with_old_store([change_loads, rate_transformers], () => {
    stdout = """
      ann: began on version 5
      bob: began on version 5
      cat: began on version 5
      dan: began on version 5
      eve: began on version 5
      fay: began on version 5
      ann: committed version 6 (5 sites rechecked)
      bob: refused: wire H4 - P3 would end at retired site P3
        collides with version 6, committed by ann
      cat: committed version 7 (1 site rechecked)
      dan: refused: wire P4 - P5 would end at retired site P5
        collides with version 7, committed by cat
      eve: refused: site P5 has been changed since the snapshot
        collides with version 7, committed by cat
      gus: began on version 7
      gus: committed version 8 (6 sites rechecked)
      fay: refused: a different site has been named H4 since the snapshot
        collides with version 8, committed by gus

      """
    expect run_lines(retire_sites) == CommandResult { exit_code: 1, stdout }
  })
}

test "show has the sites, loads and ratings of its version" with scenarios {
  with_old_store([change_loads, rate_transformers, retire_sites], () => {
    expect run_command("show map").stdout == """
      version 8
      transformer T1, supplying 4
      transformer T2, supplying 16
      pole P1
      pole P2
      pole P3
      pole P4
      home H1, load 8
      home H2, load 4
      home H3, load 8
      transformer T3, supplying 0 of 20
      wire T1 - P1 carries 4 of 15
      wire P1 - P2 carries 4 of 15
      wire P2 - P3 carries 0 of 10
      wire T2 - P4 carries 16 of 20
      wire P4 - H1 carries 8 of 8
      wire P2 - H2 carries 4 of 8
      wire P4 - H3 carries 8 of 8

      """
    expect run_command("show map --at 4").stdout == """
      version 4
      transformer T1, supplying 4
      transformer T2, supplying 14 of 16
      pole P1
      pole P2
      pole P3
      pole P4
      pole P5
      home H1, load 8
      home H2, load 4
      home H3, load 6
      wire T1 - P1 carries 4 of 15
      wire P1 - P2 carries 4 of 15
      wire P2 - P3 carries 0 of 10
      wire T2 - P4 carries 14 of 20
      wire P4 - H1 carries 8 of 8
      wire P2 - H2 carries 4 of 8
      wire P4 - H3 carries 6 of 8

      """
  })
}

test "log lists each kind of change to a site" with scenarios {
  with_old_store([change_loads, rate_transformers, retire_sites], () => {
    expect run_command("log map").stdout == """
      version 1 by survey, planned on version 0
        new transformer T1
        new transformer T2
        new pole P1
        new pole P2
        new pole P3
        new pole P4
        new pole P5
        new home H1, load 4
        new home H2, load 4
        new home H3, load 6
        wire P1 - T1 has capacity 15
        wire P1 - P2 has capacity 15
        wire P2 - P3 has capacity 10
        wire P4 - T2 has capacity 20
        wire H1 - P1 has capacity 8
        wire H2 - P2 has capacity 8
        wire H3 - P4 has capacity 8
      version 2 by ann, planned on version 1
        home H1 has load 8
      version 3 by eve, planned on version 1
        wire H1 - P1 is removed
        wire H1 - P4 has capacity 8
      version 4 by ann, planned on version 3
        transformer T2 has rating 16
      version 5 by cat, planned on version 3
        home H3 has load 8
      version 6 by ann, planned on version 5
        new home H4, load 2
        wire H4 - P3 has capacity 8
      version 7 by cat, planned on version 5
        site P5 is retired
      version 8 by gus, planned on version 7
        new transformer T3, rating 20
        site H4 is retired
        transformer T2 has no rating
        wire H4 - P3 is removed

      """
  })
}

test "a crew can only use the sites that its snapshot has" with scenarios {
  with_old_store([change_loads, rate_transformers, retire_sites], () => {
    expect run_lines("ann begin; ann retire P3; ann commit") == CommandResult {
      ..failure(2, "line 2: P3 can't be retired while it has a wire"),
      stdout: "ann: began on version 8\n",
    }

    lines =
      "ann begin at 6; ann add P4 P5 10; ann check; ann abort; bob begin; bob pole P5; bob commit"
    stdout = """
      ann: began on version 6
      ann: sound on its snapshot
      ann: aborted
      bob: began on version 8

      """
    message = "line 6: P5 has been retired, and its name can't be used again"
    expect run_lines(lines) == CommandResult { ..failure(2, message), stdout }
  })
}

const mend_an_overload = "ann begin; bob begin; bob home H4 5; bob add P3 H4 8; ann load H1 8;"
  + "ann commit; bob check; bob refresh; bob check; bob remove T1 P1; bob add T1 P1 25; bob check;"
  + "bob commit"

test "a crew refreshes, mends an overload and commits" with scenarios {
  with_old_store([], () => {
    stdout = """
      ann: began on version 1
      bob: began on version 1
      ann: committed version 2 (3 sites rechecked)
      bob: sound on its snapshot
      bob: refreshed to version 2
      bob: unsound on its snapshot: overload: T1 - P1, where wire T1 - P1 would carry 17 of 15
      bob: sound on its snapshot
      bob: committed version 3 (5 sites rechecked)

      """
    expect run_lines(mend_an_overload) == CommandResult { stdout }
  })
}

const refresh_old_snapshots = "cat begin at 1; dan begin at 1; cat add P4 P5 10; cat refresh;"
  + "cat refresh; cat remove P3 H4; cat add P5 H4 8; cat check; dan rate T1 8; dan check;"
  + "dan abort; eve begin at 0; cat commit; eve refresh; eve commit"

test "a crew can refresh from any older version" with scenarios {
  with_old_store([mend_an_overload], () => {
    stdout = """
      cat: began on version 1
      dan: began on version 1
      cat: refreshed to version 3
      cat: refreshed to version 3
      cat: sound on its snapshot
      dan: sound on its snapshot
      dan: aborted
      eve: began on version 0
      cat: committed version 4 (8 sites rechecked)
      eve: refreshed to version 4
      eve: nothing to commit

      """
    expect run_lines(refresh_old_snapshots) == CommandResult { stdout }
  })
}

const commit_faults = "ann begin; bob begin; cat begin; bob rate T2 12; cat rate T1 12;"
  + "ann load H2 5; ann commit; bob refresh; cat refresh; dan begin; dan load H3 8; dan commit;"
  + "bob check; bob commit; cat commit"

test "only a fault from after the last refresh is blamed on another crew" with scenarios {
  with_old_store([mend_an_overload, refresh_old_snapshots], () => {
    stdout = """
      ann: began on version 4
      bob: began on version 4
      cat: began on version 4
      ann: committed version 5 (4 sites rechecked)
      bob: refreshed to version 5
      cat: refreshed to version 5
      dan: began on version 5
      dan: committed version 6 (3 sites rechecked)
      bob: sound on its snapshot
      bob: refused: overload: transformer T2 would supply 13 of 12
        collides with version 6, committed by dan
      cat: refused: overload: transformer T1 would supply 13 of 12
        the plan has this fault on its own snapshot

      """
    expect run_lines(commit_faults) == CommandResult { exit_code: 1, stdout }
  })
}

const mend_a_stranded_home = "ann begin; bob begin; bob remove P4 P5; bob add P3 P5 10;"
  + "ann remove P2 P3; ann commit; bob check; bob refresh; bob check; bob add P1 P3 10; bob commit"

test "a crew refreshes, mends a stranded home and commits" with scenarios {
  with_old_store([mend_an_overload, refresh_old_snapshots, commit_faults], () => {
    stdout = """
      ann: began on version 6
      bob: began on version 6
      ann: committed version 7 (4 sites rechecked)
      bob: sound on its snapshot
      bob: refreshed to version 7
      bob: unsound on its snapshot: stranded home: H4 - P5 -x- P4 - T2
      bob: committed version 8 (6 sites rechecked)

      """
    expect run_lines(mend_a_stranded_home) == CommandResult { stdout }
  })
}

const refreshes: List<Text> = [
  mend_an_overload,
  refresh_old_snapshots,
  commit_faults,
  mend_a_stranded_home,
]

test "log gives a plan's last refresh as the version that it was planned on" with scenarios {
  with_old_store(refreshes, () => {
    expect run_command("log map").stdout == """
      version 1 by survey, planned on version 0
        new transformer T1
        new transformer T2
        new pole P1
        new pole P2
        new pole P3
        new pole P4
        new pole P5
        new home H1, load 4
        new home H2, load 4
        new home H3, load 6
        wire P1 - T1 has capacity 15
        wire P1 - P2 has capacity 15
        wire P2 - P3 has capacity 10
        wire P4 - T2 has capacity 20
        wire H1 - P1 has capacity 8
        wire H2 - P2 has capacity 8
        wire H3 - P4 has capacity 8
      version 2 by ann, planned on version 1
        home H1 has load 8
      version 3 by bob, planned on version 2
        new home H4, load 5
        wire H4 - P3 has capacity 8
        wire P1 - T1 has capacity 25
      version 4 by cat, planned on version 3
        wire P4 - P5 has capacity 10
        wire H4 - P3 is removed
        wire H4 - P5 has capacity 8
      version 5 by ann, planned on version 4
        home H2 has load 5
      version 6 by dan, planned on version 5
        home H3 has load 8
      version 7 by ann, planned on version 6
        wire P2 - P3 is removed
      version 8 by bob, planned on version 7
        wire P4 - P5 is removed
        wire P3 - P5 has capacity 10
        wire P1 - P3 has capacity 10

      """
  })
}

test "a refresh needs an open transaction, and takes no version" with scenarios {
  with_old_store(refreshes, () => {
    expect run_lines("ann refresh") == failure(2, "line 1: ann hasn't begun a transaction")
    expect run_lines("ann begin at 2; ann refresh 5") == CommandResult {
      ..failure(2, "line 2: expected CREW refresh"),
      stdout: "ann: began on version 2\n",
    }
  })
}

test "a refresh takes in another run's commit, and stores nothing" with scenarios {
  with_hillside(() => {
    bob = start_command("run map")
    bob.type_text("bob begin\nbob remove P2 P3\ncat begin\ncat remove P2 P3\n")
    expect becomes_true(1s, () => bob.stdout().ends_with("cat: began on version 1\n"))
    expect run_lines("ann begin; ann home H4 5; ann add P3 H4 8; ann commit").exit_code == 0
    files = ["map/commits.log", "map/synced"]
    stored = files.map(file => scenarios.read_file(file))

    bob.type_text("bob refresh\nbob check\ncat check\nbob abort\ncat abort\n")
    bob.close_input()
    expect bob.wait_for_exit(1s) == 0
    expect bob.stdout() == """
      bob: began on version 1
      cat: began on version 1
      bob: refreshed to version 2
      bob: unsound on its snapshot: stranded home: H4 - P3 -x- P2 - P1 - T1
      cat: sound on its snapshot
      bob: aborted
      cat: aborted

      """
    expect files.map(file => scenarios.read_file(file)) == stored
  })
}

test "a clash outlasts a refresh, until the crew settles it" with scenarios {
  with_hillside(() => {
    lines = "ann begin; bob begin; cat begin; bob load H1 5; cat load H1 6; ann load H1 8;"
      + "ann commit; bob refresh; bob check; bob commit;"
      + "cat refresh; cat check; cat load H1 8; cat load H1 6; cat commit"
    stdout = """
      ann: began on version 1
      bob: began on version 1
      cat: began on version 1
      ann: committed version 2 (3 sites rechecked)
      bob: refreshed to version 2
      bob: unsound on its snapshot: site H1 has been changed since the snapshot
      bob: refused: site H1 has been changed since the snapshot
        collides with version 2, committed by ann
      cat: refreshed to version 2
      cat: unsound on its snapshot: site H1 has been changed since the snapshot
      cat: committed version 3 (3 sites rechecked)

      """
    expect run_lines(lines) == CommandResult { exit_code: 1, stdout }
  })
}

test "a carriage return can't hide a line" with scenarios {
  with_hillside(() => {
    message = "the line goes on after a carriage return"
    expect run_lines("# new pole\ra begin\ra pole Z\ra commit\r") == failure(2, "line 1: {message}")
    expect run_lines("a begin\r\n# new pole\ra pole Z\r\na commit\r\n")
      == CommandResult { ..failure(2, "line 2: {message}"), stdout: "a: began on version 1\n" }

    stdout = "a: began on version 1\na: committed version 2 (0 sites rechecked)\n"
    expect run_lines("# new pole\r\na begin\r\r\na pole Z\r \na commit\r")
      == CommandResult { stdout }
  })
}

test "an edit doesn't clear a clash that the crew hasn't been told of" with scenarios {
  with_hillside(() => {
    lines = "bob begin; cat begin; bob remove P2 P3; bob add P2 P3 15; cat load H2 6;"
      + "cat remove P2 P3; cat add P2 P3 11; ann begin; ann remove P2 P3; ann load H2 5;"
      + "ann commit; bob refresh; bob remove P2 P3; bob add P2 P3 20; bob commit; cat refresh;"
      + "cat load H2 5; cat check; cat load H2 5; cat remove P2 P3; cat add P2 P3 11;"
      + "cat commit"
    stdout = """
      bob: began on version 1
      cat: began on version 1
      ann: began on version 1
      ann: committed version 2 (5 sites rechecked)
      bob: refreshed to version 2
      bob: refused: wire P2 - P3 has been changed since the snapshot
        collides with version 2, committed by ann
      cat: refreshed to version 2
      cat: unsound on its snapshot: site H2 has been changed since the snapshot
      cat: refused: wire P2 - P3 has been changed since the snapshot
        collides with version 2, committed by ann

      """
    expect run_lines(lines) == CommandResult { exit_code: 1, stdout }
  })
}

test "a wire's clash can be settled at a site that the plan retires" with scenarios {
  with_hillside(() => {
    lines = "bob begin; bob remove P2 P3; bob retire P3; bob load H1 5; ann begin;"
      + "ann remove P2 P3; ann add P2 P3 12; ann commit; bob refresh; bob check;"
      + "bob add P2 P3 12; bob check; bob remove P2 P3; bob check; bob commit"
    stdout = """
      bob: began on version 1
      ann: began on version 1
      ann: committed version 2 (4 sites rechecked)
      bob: refreshed to version 2
      bob: unsound on its snapshot: wire P2 - P3 has been changed since the snapshot
      bob: unsound on its snapshot: wire P2 - P3 would end at retired site P3
      bob: sound on its snapshot
      bob: committed version 3 (5 sites rechecked)

      """
    expect run_lines(lines) == CommandResult { stdout }
  })
}

test "a clash can be settled if both crews removed the wire, or retired the site" with scenarios {
  with_hillside(() => {
    lines = "bob begin; bob remove P2 P3; bob retire P5; bob load H1 5; ann begin;"
      + "ann remove P2 P3; ann retire P3; ann retire P5; ann commit; bob refresh; bob check;"
      + "bob retire P5; bob check; bob remove P2 P3; bob check; bob commit"
    stdout = """
      bob: began on version 1
      ann: began on version 1
      ann: committed version 2 (5 sites rechecked)
      bob: refreshed to version 2
      bob: unsound on its snapshot: site P5 has been changed since the snapshot
      bob: unsound on its snapshot: wire P2 - P3 has been changed since the snapshot
      bob: sound on its snapshot
      bob: committed version 3 (3 sites rechecked)

      """
    expect run_lines(lines) == CommandResult { stdout }
  })
}

test "settling takes back a retirement, or a wire that both crews added" with scenarios {
  with_hillside(() => {
    lines = "bob begin; bob remove P4 H3; bob retire H3; bob add P4 P5 10; ann begin;"
      + "ann load H3 7; ann add P4 P5 10; ann commit; bob refresh; bob check; bob load H3 7;"
      + "bob check; bob add P4 P5 10; bob check; bob commit"
    stdout = """
      bob: began on version 1
      ann: began on version 1
      ann: committed version 2 (4 sites rechecked)
      bob: refreshed to version 2
      bob: unsound on its snapshot: site H3 has been changed since the snapshot
      bob: unsound on its snapshot: wire P4 - P5 has been changed since the snapshot
      bob: sound on its snapshot
      bob: committed version 3 (3 sites rechecked)

      """
    expect run_lines(lines) == CommandResult { stdout }
  })
}

test "settling a clash and making the edit again doesn't cut off a kept home" with scenarios {
  with_hillside(() => {
    lines = "s begin; s add H3 P5 8; s commit; bob begin; bob remove H3 P5; ann begin;"
      + "ann remove P4 H3; ann add P4 P5 10; ann remove H3 P5; ann add H3 P5 10; ann commit;"
      + "bob refresh; bob check; bob add H3 P5 10; bob remove H3 P5; bob check; bob commit"
    stdout = """
      s: began on version 1
      s: committed version 2 (4 sites rechecked)
      bob: began on version 2
      ann: began on version 2
      ann: committed version 3 (4 sites rechecked)
      bob: refreshed to version 3
      bob: unsound on its snapshot: wire H3 - P5 has been changed since the snapshot
      bob: unsound on its snapshot: stranded home: H3 -x- P5 - P4 - T2
      bob: refused: stranded home: H3 -x- P5 - P4 - T2
        the plan has this fault on its own snapshot

      """
    expect run_lines(lines) == CommandResult { exit_code: 1, stdout }
  })
}

test "a home that settling has stranded can be disconnected, once check has said so"
    with scenarios {
  with_hillside(() => {
    lines = "s begin; s add H3 P5 8; s commit; bob begin; bob remove H3 P5; bob remove P4 H3;"
      + "bob add P4 H3 12; ann begin; ann remove P4 H3; ann add P4 P5 10; ann commit;"
      + "bob refresh; bob check; bob remove P4 H3; bob check; bob add H3 P5 8;"
      + "bob remove H3 P5; bob check; bob commit"
    stdout = """
      s: began on version 1
      s: committed version 2 (4 sites rechecked)
      bob: began on version 2
      ann: began on version 2
      ann: committed version 3 (4 sites rechecked)
      bob: refreshed to version 3
      bob: unsound on its snapshot: wire H3 - P4 has been changed since the snapshot
      bob: unsound on its snapshot: stranded home: H3 -x- P5 - P4 - T2
      bob: sound on its snapshot
      bob: committed version 4 (4 sites rechecked)

      """
    expect run_lines(lines) == CommandResult { stdout }
  })
}

test "a refresh doesn't hide a later change to a new site that another crew added alike"
    with scenarios {
  with_hillside(() => {
    lines = "bob begin; cat begin; bob home N 2; bob add P3 N 8; cat home M 2; ann begin;"
      + "ann home N 2; ann home M 2; ann commit; bob refresh; cat refresh; bob check;"
      + "ann begin; ann load N 7; ann retire M; ann commit; bob commit; cat commit"
    stdout = """
      bob: began on version 1
      cat: began on version 1
      ann: began on version 1
      ann: committed version 2 (0 sites rechecked)
      bob: refreshed to version 2
      cat: refreshed to version 2
      bob: sound on its snapshot
      ann: began on version 2
      ann: committed version 3 (2 sites rechecked)
      bob: refused: a different site has been named N since the snapshot
        collides with version 3, committed by ann
      cat: refused: a different site has been named M since the snapshot
        collides with version 3, committed by ann

      """
    expect run_lines(lines) == CommandResult { exit_code: 1, stdout }
  })
}

test "new sites keep their order, and the last wire takes the place of one that's undone"
    with scenarios {
  with_hillside(() => {
    lines = "bob begin; bob pole A; bob pole B; bob pole E; bob home C 1; bob pole D; bob retire B;"
      + "bob add P3 A 5; bob add A D 5; bob add D C 5; bob add P4 P5 5; bob remove A P3;"
      + "bob add P2 A 5; ann begin; ann pole D; ann commit; bob refresh; bob home B 2;"
      + "bob retire E; bob add D B 5; bob commit"
    stdout = """
      bob: began on version 1
      ann: began on version 1
      ann: committed version 2 (0 sites rechecked)
      bob: refreshed to version 2
      bob: committed version 3 (10 sites rechecked)

      """
    expect run_lines(lines) == CommandResult { stdout }
    expect run_command("log map").stdout.ends_with("""
      version 2 by ann, planned on version 1
        new pole D
      version 3 by bob, planned on version 2
        new pole A
        new home C, load 1
        new home B, load 2
        wire P4 - P5 has capacity 5
        wire A - D has capacity 5
        wire C - D has capacity 5
        wire A - P2 has capacity 5
        wire B - D has capacity 5

      """)
    expect run_command("path map B").stdout == """
      B is supplied by T1
      wire T1 - P1 carries 11 of 15
      wire P1 - P2 carries 7 of 15
      wire P2 - A carries 3 of 5
      wire A - D carries 3 of 5
      wire D - B carries 2 of 5

      """
  })
}

test "a new site stays in the plan if it's changed back, or matched to another crew's"
    with scenarios {
  with_hillside(() => {
    lines = "bob begin; cat begin; dan begin; bob home N 2; cat home N 2; dan home N 3; ann begin;"
      + "ann home N 2; ann commit; bob refresh; cat refresh; dan refresh; bob load N 5;"
      + "bob load N 2; cat load N 5; dan check; dan load N 2; dan check; ann begin; ann load N 7;"
      + "ann commit; bob commit; cat refresh; cat check; cat load N 7; cat load N 5; dan commit;"
      + "cat commit"
    stdout = """
      bob: began on version 1
      cat: began on version 1
      dan: began on version 1
      ann: began on version 1
      ann: committed version 2 (0 sites rechecked)
      bob: refreshed to version 2
      cat: refreshed to version 2
      dan: refreshed to version 2
      dan: unsound on its snapshot: a different site has been named N since the snapshot
      dan: sound on its snapshot
      ann: began on version 2
      ann: committed version 3 (1 site rechecked)
      bob: refused: a different site has been named N since the snapshot
        collides with version 3, committed by ann
      cat: refreshed to version 3
      cat: unsound on its snapshot: site N has been changed since the snapshot
      dan: refused: a different site has been named N since the snapshot
        collides with version 3, committed by ann
      cat: committed version 4 (1 site rechecked)

      """
    expect run_lines(lines) == CommandResult { exit_code: 1, stdout }
  })
}

test "a try at settling protects a kept home, and that outlasts a refresh" with scenarios {
  with_hillside(() => {
    lines = "s begin; s add H3 P5 8; s commit; bob begin; cat begin; bob remove H3 P5;"
      + "cat remove H3 P5; ann begin; ann remove P4 H3; ann add P4 P5 10; ann remove H3 P5;"
      + "ann add H3 P5 10; ann commit; bob refresh; bob add H3 P5 10; bob remove H3 P5; bob check;"
      + "bob add H3 P5 10; bob remove H3 P5; bob commit; cat refresh; cat check; cat add H3 P5 10;"
      + "cat remove H3 P5; s begin; s pole Z; s commit; cat refresh; cat add H3 P5 10;"
      + "cat remove H3 P5; cat check; cat retire H3; cat commit"
    stdout = """
      s: began on version 1
      s: committed version 2 (4 sites rechecked)
      bob: began on version 2
      cat: began on version 2
      ann: began on version 2
      ann: committed version 3 (4 sites rechecked)
      bob: refreshed to version 3
      bob: unsound on its snapshot: wire H3 - P5 has been changed since the snapshot
      bob: refused: stranded home: H3 -x- P5 - P4 - T2
        the plan has this fault on its own snapshot
      cat: refreshed to version 3
      cat: unsound on its snapshot: wire H3 - P5 has been changed since the snapshot
      s: began on version 3
      s: committed version 4 (0 sites rechecked)
      cat: refreshed to version 4
      cat: unsound on its snapshot: stranded home: H3 -x- P5 - P4 - T2
      cat: committed version 5 (4 sites rechecked)

      """
    expect run_lines(lines) == CommandResult { exit_code: 1, stdout }
  })
}

test "a report only lets a clash be settled on the snapshot that it was made on" with scenarios {
  with_hillside(() => {
    lines = "bob begin; cat begin; dan begin; bob load H1 5; cat load H1 6; dan load H1 7;"
      + "ann begin; ann load H1 8; ann commit; bob refresh; cat refresh; dan refresh; bob check;"
      + "cat check; dan load H1 8; dan commit; bob refresh; bob load H1 8; bob pole Z; bob commit;"
      + "cat refresh; cat load H1 8; cat commit"
    stdout = """
      bob: began on version 1
      cat: began on version 1
      dan: began on version 1
      ann: began on version 1
      ann: committed version 2 (3 sites rechecked)
      bob: refreshed to version 2
      cat: refreshed to version 2
      dan: refreshed to version 2
      bob: unsound on its snapshot: site H1 has been changed since the snapshot
      cat: unsound on its snapshot: site H1 has been changed since the snapshot
      dan: refused: site H1 has been changed since the snapshot
        collides with version 2, committed by ann
      bob: refreshed to version 2
      bob: committed version 3 (0 sites rechecked)
      cat: refreshed to version 3
      cat: refused: site H1 has been changed since the snapshot
        collides with version 2, committed by ann

      """
    expect run_lines(lines) == CommandResult { exit_code: 1, stdout }
  })
}

test "a crew can give up a new site whose name was taken, and the other site stays" with scenarios {
  with_hillside(() => {
    lines = "bob begin; bob home N 2; bob add P3 N 8; bob add P4 P5 1; ann begin; ann home N 1;"
      + "ann add P1 N 8; ann add P4 P5 9; ann commit; bob refresh; bob check; bob remove P3 N;"
      + "bob retire N; bob check; bob add P4 P5 9; bob remove P4 P5; bob retire P5; bob check;"
      + "bob retire N; bob commit"
    stdout = """
      bob: began on version 1
      ann: began on version 1
      ann: committed version 2 (6 sites rechecked)
      bob: refreshed to version 2
      bob: unsound on its snapshot: a different site has been named N since the snapshot
      bob: unsound on its snapshot: wire P4 - P5 has been changed since the snapshot
      bob: sound on its snapshot

      """
    message = "line 19: N can't be retired while it has a wire"
    expect run_lines(lines) == CommandResult { ..failure(2, message), stdout }
  })
}

test "a home that a refresh has made a kept one can be disconnected again" with scenarios {
  with_hillside(() => {
    lines = "bob begin; bob remove P4 H3; ann begin; ann add H3 P5 5; ann commit; bob refresh;"
      + "ann begin; ann remove H3 P5; ann commit; bob refresh; bob check; bob add P4 H3 8;"
      + "bob remove P4 H3; bob commit"
    stdout = """
      bob: began on version 1
      ann: began on version 1
      ann: committed version 2 (4 sites rechecked)
      bob: refreshed to version 2
      ann: began on version 2
      ann: committed version 3 (4 sites rechecked)
      bob: refreshed to version 3
      bob: unsound on its snapshot: stranded home: H3 -x- P4 - T2
      bob: committed version 4 (3 sites rechecked)

      """
    expect run_lines(lines) == CommandResult { stdout }
  })
}

test "a new home isn't protected for the wires of a site that has taken its name" with scenarios {
  with_hillside(() => {
    lines = "bob begin; bob home N 2; bob add P3 N 8; ann begin; ann home N 1; ann add P3 N 5;"
      + "ann add N P5 5; ann commit; bob refresh; bob remove P3 N; bob add P3 N 5; bob load N 1;"
      + "bob check; bob add P3 N 5; bob remove P3 N; bob remove N P5; bob check; bob commit"
    stdout = """
      bob: began on version 1
      ann: began on version 1
      ann: committed version 2 (6 sites rechecked)
      bob: refreshed to version 2
      bob: unsound on its snapshot: wire N - P3 has been changed since the snapshot
      bob: sound on its snapshot
      bob: committed version 3 (6 sites rechecked)

      """
    expect run_lines(lines) == CommandResult { stdout }
  })
}
