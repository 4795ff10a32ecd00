// A refusal holds the store's lock, so its work mustn't be the plan's size times the number of
// newer commits. These cases would then take minutes, and go past a test's time limit.
import ./engine { Engine, Outcome }
import ./transaction { Transaction }

const line_poles = 50_000
const later_commits = 20_000

// T1 feeds a line of poles. P is a spare pole, and the two homes have no wires yet.
fn long_line() -> Engine {
  var engine = Engine(), crew = Transaction("survey", 0)
  for name in ["T1", "T2"] { crew.add_site(engine.history, name, :transformer(none)) }
  for name in ["H1", "H2"] { crew.add_site(engine.history, name, :home(6)) }
  crew.add_site(engine.history, "P", :pole)
  for n in 1..=line_poles {
    crew.add_site(engine.history, "L{n}", :pole)
    crew.add_wire(engine.history, Ends(if n == 1 { "T1" } else { "L{n - 1}" }, "L{n}"), 10)
  }

  expect engine.commit(crew) is :committed(1, _)
  engine
}

// Removes a wire if the snapshot has it, and otherwise adds it.
fn toggle(edit engine: Engine, snapshot: Version, a: Str, b: Str) -> Outcome {
  var crew = Transaction("crew", snapshot)
  for name in [a, b] {
    if engine.history.id_at(name, snapshot) is none { crew.add_site(engine.history, name, :pole) }
  }

  if crew.capacity(engine.history, Ends(a, b)) is none {
    crew.add_wire(engine.history, Ends(a, b), 10)
  } else {
    crew.remove_wire(engine.history, Ends(a, b))
  }

  engine.commit(crew)
}

// The culprit changes the wire from `a` to `b`, and the plan wires `site` to the end of the line.
table Collision | a: Str | b: Str | site: Str {
  loop          | "L1"   | "P"    | "P"
  tie           | "T2"   | "P"    | "P"
  stranded      | "T1"   | "L1"   | "H2"
  overload      | "L1"   | "H1"   | "H2"
}

test "a load or a rating that tipped a transformer over is found however often others change" {
  var engine = long_line(), first = Transaction("crew", 1)
  first.set_rating(engine.history, "T1", 8)
  first.add_wire(engine.history, Ends("L1", "H1"), 10)
  first.set_load(engine.history, "H1", 1)
  expect engine.commit(first) is :committed(2, _)

  // From the second of these on, there's no room for H2.
  changes_rating = each(false, true)
  for n in 0..later_commits {
    var crew = Transaction("crew", n + 2)
    if changes_rating {
      crew.set_rating(engine.history, "T1", if n == 0 { 7 } else { 5 + n % 2 })
    } else {
      crew.set_load(engine.history, "H1", if n == 0 { 2 } else { 3 + n % 2 })
    }

    expect engine.commit(crew) is :committed(_, _)
  }

  expect toggle(edit engine, 2, "L{line_poles}", "H2") is :refused(refusal)
    and refusal.problem is :over_rating(_, _, _)
    and refusal.culprit == 4
}

test "a culprit far back is found without surveying the plan for each commit" {
  collision = each(Collision.all)
  var engine = long_line()
  expect toggle(edit engine, 1, collision.a, collision.b) is :committed(2, _)

  // The later commits are on the broken path or off it, and change many wires or the same one.
  (place, wires) = (each("L1", "T2"), each(later_commits, 1))
  for n in 0..later_commits {
    expect toggle(edit engine, n + 2, place, "Q{n % wires}") is :committed(_, _)
  }

  expect toggle(edit engine, 1, "L{line_poles}", collision.site) is :refused(refusal)
    and refusal.culprit == 2
}
