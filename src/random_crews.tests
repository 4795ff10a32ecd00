// Draws crews and their plans at random, and has them race in a world.
import random
import ./crew_model { Trouble }
import ./network { Kind }
import ./world { Crew, World, sites }

pub type RandomCrews {
  pub readonly world: World,
  rng: random.Rng,
  changes_sites: Bool,  // Whether they change sites, as well as wires.
}

pub fn RandomCrews.new(seed: u32, changes_sites: Bool = false) -> RandomCrews {
  RandomCrews { world: World(), rng: random.new(seed), changes_sites }
}

pub fn RandomCrews.expect_every_version(edit self) { @world.expect_every_version(edit @rng) }

pub fn RandomCrews.race_one_crew(edit self) { _ = @world.commit(@random_crew()) }

// A crew refreshes up to three times, and may check, settle and edit after each, while other crews
// commit.
pub fn RandomCrews.race_a_refreshing_crew(edit self) -> List<Trouble> {
  var crew = @random_crew()
  for _ in 0..=@rng.below(3) {
    @world.refresh(edit crew)
    for _ in 0..@rng.below(3) {
      if @world.check(edit crew) is some(problem) and @rng.below(4) > 0 {
        @world.settle(edit crew, problem)
      }
    }

    if @rng.below(2) == 0 { @make_random_edits(edit crew) }
    for _ in 0..@rng.below(3) { @race_one_crew() }
  }

  @world.commit(crew)
}

fn RandomCrews.random_crew(edit self) -> Crew {
  var crew = @world.begin(max(1, @world.versions.size - 1 - @rng.below(5)))
  @make_random_edits(edit crew)
  crew
}

fn RandomCrews.make_random_edits(edit self, edit crew: Crew) {
  for _ in 0..=@rng.below(3) {
    if @changes_sites and @rng.below(2) == 0 {
      @change_a_site(edit crew)
      continue
    }

    var a = copy sites[@rng.below(sites.size)].0, b = copy sites[@rng.below(sites.size)].0
    if @rng.below(3) == 0 and @rng.choice(crew.model.own.wires.keys()) is some(wire) {
      (a, b) = wire
    }

    is_at_retired = crew.model.own.is_retired(a) or crew.model.own.is_retired(b)
    if a == b or (is_at_retired and crew.model.own.capacity(a, b) is none) { continue }
    for (name, usual) in sites {
      if (name != a and name != b) or crew.model.own.kinds.has(name) { continue }
      kind: Kind = if @rng.below(4) == 0 { :home(1) } else { usual }
      @world.apply(edit crew, :add_site(name, kind))
    }

    capacity = @rng.below(6)
    @world.toggle(edit crew, a, b, capacity)
  }
}

// Changes one of the sites that the crew sees.
fn RandomCrews.change_a_site(edit self, edit crew: Crew) {
  name = copy crew.model.own.kinds.key_at(@rng.below(crew.model.own.kinds.size))
  if crew.model.own.is_retired(name) { return }
  if @rng.below(16) == 0 {
    @world.retire(edit crew, name)
  } else if crew.model.own.is_home(name) {
    load = @rng.below(4)
    @world.apply(edit crew, :set_load(name, load))
  } else if crew.model.own.is_transformer(name) {
    rating: Int? = if @rng.below(4) == 0 { none } else { @rng.below(6) }
    @world.apply(edit crew, :set_rating(name, rating))
  }
}
