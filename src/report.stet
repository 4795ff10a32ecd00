// Words the engine's answers for a crew.
import ./diagnosis { BrokenPath, Problem, Refusal }
import ./engine { Outcome }
import ./history { History }
import ./transaction { Mistake }

pub fn outcome_text(history: History, outcome: Outcome) -> Text {
  match outcome {
    :committed(version, sites) =>
      "committed version {version} ({sites.with_noun("site", "sites")} rechecked)"
    :unchanged => "nothing to commit"
    :refused(refusal) => "refused: {problem_text(refusal.problem)}\n  {blame(history, refusal)}"
  }
}

pub fn check_text(problem: Problem?) -> Text {
  found = problem else return "sound on its snapshot"
  "unsound on its snapshot: {problem_text(found)}"
}

pub fn mistake_text(mistake: Mistake) -> Text {
  match mistake {
    :site_exists(name) => "there's already a site named {name}"
    :name_retired(name) => "{name} has been retired, and its name can't be used again"
    :no_such_site(name) => "there's no site named {name}"
    :not_a_home(name) => "{name} isn't a home"
    :not_a_transformer(name) => "{name} isn't a transformer"
    :still_wired(name) => "{name} can't be retired while it has a wire"
    :wire_to_itself(name) => "a wire can't join {name} to itself"
    :wire_exists(ends) => "there's already a wire {ends.a} - {ends.b}"
    :no_such_wire(ends) => "there's no wire {ends.a} - {ends.b}"
  }
}

fn problem_text(problem: Problem) -> Text {
  match problem {
    :wire_clash(ends) => "wire {ends.a} - {ends.b} has been changed since the snapshot"
    :name_clash(name) => "a different site has been named {name} since the snapshot"
    :site_clash(name) => "site {name} has been changed since the snapshot"
    :retired_end(ends, site) => "wire {ends.a} - {ends.b} would end at retired site {site}"
    :loop(path) => "loop: {path.join(" - ")}"
    :tie(path) => "loop between transformers: {path.join(" - ")}"
    :stranded(path) => "stranded home: {broken_path_text(path)}"
    :dead_end(home, site) => "stranded home: {home} - {site} leads to no transformer"
    :overload(overload) => {
      wire = overload.path.last_items(2).join(" - ")
      "overload: {overload.path.join(" - ")}, where wire {wire} would carry {overload.load} of {overload.capacity}"
    }
    :over_rating(name, load, rating) =>
      "overload: transformer {name} would supply {load} of {rating}"
  }
}

fn broken_path_text(path: BrokenPath) -> Text {
  var text = copy path.sites[0]
  for i, site in path.sites[1..] {
    text.add(if path.gaps.has(i) { " -x- " } else { " - " })
    text.add(site)
  }

  text
}

fn blame(history: History, refusal: Refusal) -> Text {
  version = refusal.culprit else return "the plan has this fault on its own snapshot"
  "collides with version {version}, committed by {history.commits[version - 1].crew}"
}
