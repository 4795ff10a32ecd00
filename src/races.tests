// Crews race each other. The tests' `World` checks every answer against the slow models.
import ./crew_model { Trouble }
import ./diagnosis { Problem }
import ./random_crews { RandomCrews }
import ./world { Crew, World }

test "racing crews get the model's answers" (seed: u32) {
  var crews = RandomCrews(seed)
  for _ in 0..60 { crews.race_one_crew() }
  crews.expect_every_version()
}

test "crews that also change sites get the model's answers" (seed: u32) {
  var crews = RandomCrews(seed, changes_sites: true)
  for _ in 0..100 { crews.race_one_crew() }
  crews.expect_every_version()
}

test "crews that refresh get the model's answers" (seed: u32, changes_sites: Bool) {
  var crews = RandomCrews(seed, changes_sites)
  for _ in 0..30 { _ = crews.race_a_refreshing_crew() }
  crews.expect_every_version()
}

test "crews that refresh meet every kind of problem, and also commit" {
  set_time_limit(120s)
  var met = Set<Trouble?>()
  for seed in 0..100 {
    var crews = RandomCrews(u32(seed), changes_sites: true)
    for _ in 0..60 { met.add(crews.race_a_refreshing_crew().first()) }
  }

  expect met.size == Trouble.all.size + 1
}

test "races that change sites meet every kind of collision over them" {
  set_time_limit(120s)
  var found = List<Problem>()
  for seed in 0..100 {
    var crews = RandomCrews(u32(seed), changes_sites: true)
    for _ in 0..200 { crews.race_one_crew() }
    found.extend(crews.world.collisions)
  }

  expect found.any(problem => problem is :name_clash(_))
  expect found.any(problem => problem is :site_clash(_))
  expect found.any(problem => problem is :retired_end(_, _))
  expect found.any(problem => problem is :over_rating(_, _, _))
  expect found.any(problem => problem is :overload(_))
}

test "a long race meets every kind of collision" {
  set_time_limit(120s)
  var crews = RandomCrews(1)
  for _ in 0..5000 { crews.race_one_crew() }

  found = crews.world.collisions
  expect found.any(problem => problem is :wire_clash(_))
  expect found.any(problem => problem is :loop(_))
  expect found.any(problem => problem is :tie(_))
  expect found.any(problem => problem is :stranded(_))
  expect found.any(problem => problem is :overload(_))
}

// Random plans seldom have several problems at once, so these are tried in every combination.
// On their map, T1 feeds P1 and P2. P1 feeds H1, and H2 is between P2 and P3.
const first_wires: List<(Text, Text, Int)> = [
  ("T1", "P1", 5),
  ("T1", "P2", 5),
  ("P1", "H1", 5),
  ("P2", "H2", 5),
  ("H2", "P3", 5),
]

const edits: List<(Text, Text, Int)> = [
  ("P2", "H2", 5),
  ("H2", "P3", 5),
  ("T2", "P3", 5),
  ("P1", "P2", 5),
  ("P1", "H1", 5),
  ("T1", "H1", 0),
]

// Each of those edits has a bit. The next bit rates T1, and the last retires T2.
const wire_plans = 1 << edits.size
const all_plans = 4 * wire_plans

// A crew on version 2 that makes the edits whose bits are set.
fn crew_with(world: World, bits: Int) -> Crew {
  var crew = world.begin(2)
  for at, (a, b, capacity) in edits {
    if ((bits >> at) & 1) == 1 { world.toggle(edit crew, a, b, capacity) }
  }

  if ((bits >> edits.size) & 1) == 1 { world.apply(edit crew, :set_rating("T1", 0)) }
  if ((bits >> edits.size) & 2) == 2 { world.retire(edit crew, "T2") }
  crew
}

// For each first plan that can commit, passes on a world where it has, with each second plan.
fn for_each_pair<E>(first_plans: Int, try_second: fn(World, Crew) fails E) {
  var start = World(), builder = start.begin(1)
  for (a, b, capacity) in first_wires { start.toggle(edit builder, a, b, capacity) }
  expect start.commit(builder).is_empty()
  for first in 0..first_plans {
    var after_first = copy start
    if not after_first.commit(crew_with(start, first)).is_empty() { continue }
    for second in 0..all_plans { try_second(after_first, crew_with(start, second)) }
  }
}

test "a plan with several problems is told the first" {
  set_time_limit(120s)
  var met = Set<(Trouble, Trouble)>()
  for_each_pair(wire_plans, (after_first, second) => {
    var world = copy after_first
    troubles = world.commit(second)
    for i in 1..troubles.size { met.add((troubles[0], troubles[i])) }
  })

  expect met.size == 15  // That's every pair of the six kinds.
}

test "a refresh just before a commit doesn't change what becomes of any of those plans" {
  set_time_limit(120s)
  for_each_pair(all_plans, (after_first, second) => {
    var plain = copy after_first, refreshed = copy after_first, crew = copy second
    troubles = plain.commit(crew)
    refreshed.refresh(edit crew)
    expect refreshed.commit(crew) == troubles and refreshed.versions == plain.versions
  })
}
