import ./network { Kind }

// A crew that has made these edits on a snapshot. "+A B 5" adds a wire, "-A B" removes one, and a
// name alone adds a site: T1 is a transformer, P1 a pole, and "H1 3" a home with its load.
fn crew_at(engine: Engine, snapshot: Version, edits: Str) -> Transaction {
  var transaction = Transaction("crew", snapshot)
  for step in edits.split(',') {
    words = step.words().list()
    name = words[0]
    amount = words[words.size - 1].to_int() else 0
    match name[0] {
      '+' => transaction.add_wire(engine.history, Ends(name[1..], words[1]), amount)
      '-' => transaction.remove_wire(engine.history, Ends(name[1..], words[1]))
      'T' => transaction.add_site(engine.history, name, :transformer)
      'H' => transaction.add_site(engine.history, name, :home(amount))
      else => transaction.add_site(engine.history, name, :pole)
    }
  }

  transaction
}

// T1 feeds two poles. P1 feeds H1 and the spur P3, and P2 feeds H2.
fn hillside() -> Engine {
  var engine = Engine()
  sites = "T1, T2, P1, P2, P3, P4, H1 4, H2 4, H3 4, H4 4"
  wires = "+T1 P1 10, +T1 P2 10, +P1 P3 10, +P1 H1 5, +P2 H2 5"
  expect engine.commit(crew_at(engine, 0, "{sites}, {wires}")) is :committed(1, _)
  engine
}

// Commits plans that were all made on version 1, and returns what happens to the last.
fn race(plans: [Str]) -> Outcome {
  var engine = hillside()
  for plan in plans[..plans.size - 1] {
    expect engine.commit(crew_at(engine, 1, plan)) is :committed(_, _)
  }

  engine.commit(crew_at(engine, 1, plans[plans.size - 1]))
}

fn refused(take problem: Problem, culprit: Version?) -> Outcome {
  :refused(Refusal { problem, culprit })
}

test "crews that change different wires both commit" {
  expect race(["+P3 H3 5", "+P2 H4 5"]) == :committed(3, 3)
}

test "a plan that's only valid with a newer commit is accepted" {
  expect race(["+T2 P4 10", "+P4 H3 5"]) is :committed(3, _)
}

test "the first crew to change a wire wins" {
  expect race(["-P1 P3", "-P3 P1, +P3 P1 20"]) == refused(:wire_clash(Ends("P1", "P3")), 2)
  expect race(["P5, +P5 P1 1", "P5, +P1 P5 1"]) == refused(:wire_clash(Ends("P1", "P5")), 2)
}

test "two crews may add the same site, but not different sites of one name" {
  expect race(["P5, +P5 P1 1", "P5, +P5 P4 1"]) is :committed(3, _)
  expect race(["P5", "P5"]) == :unchanged
  expect race(["H5 1", "H5 2"]) == refused(:site_clash("H5"), 2)
}

test "plans that are valid alone can collide" {
  expect race(["+P3 P4 1", "+P2 P4 1"]) is :refused(_)
  expect race(["+P3 H3 5", "-P1 P3"]) is :refused(_)
  expect race(["+P3 H3 5", "+P1 H4 5"]) is :refused(_)
}
