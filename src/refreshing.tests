// What must never happen to a crew that refreshes, whatever lines it writes. It shares a tiny map
// with its rivals, so that they clash often. Unlike the races, these tests have no model of the
// rules.
import random
import ./diagnosis { Problem }
import ./engine { Engine, Outcome }
import ./lines { edits }
import ./network { Kind }
import ./transaction { Edit, Transaction }
import ./wire_edits { Ends }

// T feeds P and H, and H has a spur to Q.
const first_map = "transformer T; pole P; pole Q; home H 1; add T P 5; add P H 5; add H Q 5"

const wire_lines =
  "remove P H; add P H 5; add P H 6; remove H Q; add H Q 5; add H Q 6;" + "remove T Q; add T Q 5"

const site_lines = "load H 1; load H 2; load H 3; rate T none; rate T 9; retire H; retire Q"

type Corner {
  engine: Engine,
  crew: Transaction,
  choices: List<Edit>,
  rng: random.Rng,
  told: List<Problem> = [],  // What `check` has reported to the crew on its snapshot.
}

type Turn = edited(Edit) | checked(Problem?) | refreshed | waited

fn Corner.new(seed: u32, lines: Str) -> Corner {
  var engine = Engine(), survey = Transaction("survey", 0)
  for line in edits(first_map) { expect try_edit(engine, edit survey, line) }
  expect engine.commit(survey) is :committed(1, _)
  Corner { engine, crew: Transaction("crew", 1), choices: edits(lines), rng: random.new(seed) }
}

// Returns false if the edit is a mistake.
fn try_edit(engine: Engine, edit crew: Transaction, line: Edit) -> Bool {
  crew.apply(engine.history, line) catch _ { return false }
  true
}

fn Corner.draw_edit(edit self) -> Edit { @choices[@rng.below(@choices.size)] }

fn Corner.let_a_rival_commit(edit self) {
  var rival = Transaction("rival", @engine.history.latest())
  for _ in 0..=@rng.below(8) {
    line = @draw_edit()
    _ = try_edit(@engine, edit rival, line)
  }

  _ = @engine.commit(rival)
}

fn Corner.check(edit self) -> Problem? {
  problem = try @engine.check(edit @crew)
  @told.push_unique(problem)
  problem
}

fn Corner.take_turn(edit self) -> Turn {
  match @rng.below(8) {
    0 => {
      @let_a_rival_commit()
      :waited
    }
    1 => {
      if @crew.snapshot < @engine.history.latest() { @told.clear() }
      @crew.refresh(@engine.history)
      :refreshed
    }
    2 => :checked(@check())
    else => {
      line = @draw_edit()
      if try_edit(@engine, edit @crew, line) { :edited(line) } else { :waited }
    }
  }
}

// What would become of the plan, if the crew committed it now.
fn Corner.outcome(self) -> Outcome {
  var engine = copy @engine
  engine.commit(@crew)
}

// The wires and changed sites at which the crew's edit hides a change that its snapshot has.
fn Corner.clashes(self) -> List<Problem> {
  commits = @engine.history.commits[..@crew.snapshot]
  var found = List<Problem>()
  for name, planned in @crew.changed_sites {
    for commit in commits[planned.made_on..] {
      if commit.changed_sites.any(made => made.name == name) {
        found.push_unique(:site_clash(name))
      }
    }
  }

  for ends, planned in @crew.wires.by_ends {
    for commit in commits[planned.made_on..] {
      if commit.wires.any(made => Ends(made.a, made.b) == ends) {
        found.push_unique(:wire_clash(ends))
      }
    }
  }

  found
}

test "a clash stays, and the plan is refused, until check has reported it" (seed: u32) {
  var corner = Corner(seed, "{wire_lines}; {site_lines}")
  for _ in 0..200 {
    unreported = corner.clashes().filter(clash => not corner.told.has(clash))
    _ = corner.take_turn()
    for clash in unreported {
      expect corner.clashes().has(clash) and corner.outcome() is :refused(_)
    }
  }
}

// The line that sets a clash's wire or site as the crew's snapshot has it.
fn Corner.settling_line(self, clash: Problem) -> Edit {
  (history, snapshot) = (@engine.history, @crew.snapshot)
  match clash {
    :wire_clash(ends) => match Transaction("reader", snapshot).capacity(history, ends) {
      some(capacity) => :add_wire(ends, capacity)
      none => :remove_wire(ends)
    }
    :site_clash(name) => {
      id = history.id_at(name, snapshot) else panic("a changed site is on the snapshot")
      match history.kind_at(id, snapshot) {
        :home(load) => :set_load(name, load)
        :transformer(rating) => :set_rating(name, rating)
        :retired => :retire(name)
        :pole => panic("a pole is only changed by retiring it")
      }
    }
    else => panic("that's no clash over a wire or a changed site")
  }
}

test "one line settles a reported clash, and takes just that edit out of the plan" (seed: u32) {
  var corner = Corner(seed, "{wire_lines}; {site_lines}")
  for _ in 0..200 {
    _ = corner.take_turn()
    for clash in corner.clashes().filter(clash => corner.told.has(clash)) {
      var settled = copy corner.crew
      expect try_edit(corner.engine, edit settled, corner.settling_line(clash))
      expect settled.wires.by_ends
        == corner.crew.wires.by_ends.filter((ends, _) => clash != :wire_clash(ends))
      expect settled.changed_sites
        == corner.crew.changed_sites.filter((name, _) => clash != :site_clash(name))
    }
  }
}

test "a report makes no other mistake a fair line" (seed: u32) {
  var corner = Corner(seed, "{wire_lines}; {site_lines}")
  for _ in 0..200 {
    before = copy corner.crew
    :checked(some(problem)) = corner.take_turn() else continue
    for line in corner.choices {
      if corner.clashes().has(problem) and line == corner.settling_line(problem) { continue }
      var untold = copy before, told = copy corner.crew
      expect try_edit(corner.engine, edit told, line) == try_edit(corner.engine, edit untold, line)
    }
  }
}

const home_wires: List<Ends> = [Ends("P", "H"), Ends("H", "Q")]

fn sees_home_wired(crew: Transaction, engine: Engine) -> Bool {
  home_wires.any(ends => crew.capacity(engine.history, ends) is not none)
}

fn is_home_supplied(engine: Engine) -> Bool {
  sees_home_wired(Transaction("reader", engine.history.latest()), engine)
}

fn Corner.takes_one_wire_and_leaves_another(self) -> Bool {
  @crew.wires.by_ends.any((ends, planned) => home_wires.has(ends) and planned.value is none)
    and sees_home_wired(@crew, @engine)
}

fn Corner.count_home_clashes(self) -> Int {
  @clashes().count(clash => clash is :wire_clash(ends) and home_wires.has(ends))
}

test "settling a clash never costs a kept home its supply without warning" (seed: u32) {
  var corner = Corner(seed, wire_lines), is_kept = false, is_owed_a_warning = false
  for _ in 0..400 {
    clashes_before = corner.count_home_clashes()
    turn = corner.take_turn()
    if is_kept and corner.count_home_clashes() < clashes_before { is_owed_a_warning = true }
    if turn is :checked(some(:stranded(_) | :dead_end(_, _))) { is_owed_a_warning = false }
    is_kept = corner.takes_one_wire_and_leaves_another() or (is_kept and turn is not :edited(_))

    if is_owed_a_warning and is_home_supplied(corner.engine) {
      var after = copy corner.engine
      _ = after.commit(corner.crew)
      expect is_home_supplied(after)
    }
  }
}

test "a stranded home with no wire can be retired, or disconnected after the warning" (seed: u32) {
  var corner = Corner(seed, wire_lines)
  for _ in 0..400 {
    unwarned = copy corner.crew
    turn = corner.take_turn()
    if turn is not :checked(some(:stranded(_))) or sees_home_wired(corner.crew, corner.engine) {
      continue
    }

    for (crew, lines) in [(unwarned, "retire H"), (copy corner.crew, "add P H 5; remove P H")] {
      var way_out = Corner { ..corner, crew }
      for line in edits(lines) { expect try_edit(way_out.engine, edit way_out.crew, line) }
      expect way_out.check() is none
    }
  }
}

const new_site_lines = "home N 1; home N 2; load N 1; load N 2; retire N; add P N 5; remove P N"

fn new_site_at(engine: Engine, version: Int) -> Kind? {
  engine.history.kind_at(try engine.history.id_at("N", version), version)
}

fn was_new_site_changed(engine: Engine, through: Int) -> Bool {
  engine.history.commits[..through].any(
    commit => commit.changed_sites.any(made => made.name == "N")
  )
}

test "a new site is committed as the crew wrote it, and not if another has changed it" (seed: u32) {
  var corner = Corner(seed, new_site_lines), written: Kind? = none
  for _ in 0..100 {
    match corner.take_turn() {
      :edited(:add_site(_, kind)) => written = kind
      :edited(:retire(_)) => written = none
      :edited(:set_load(_, load)) if written is not none => {
        snapshot = corner.crew.snapshot
        accepts_a_change = was_new_site_changed(corner.engine, snapshot)
          and new_site_at(corner.engine, snapshot) == :home(load)
        written = if accepts_a_change { none } else { :home(load) }
      }
      else => {}
    }

    var after = copy corner.engine
    if written is none or after.commit(corner.crew) is :refused(_) { continue }
    expect new_site_at(after, after.history.latest()) == written
    expect not was_new_site_changed(corner.engine, corner.engine.history.latest())
  }
}
