// What commits have set one wire or one site to, oldest first. The history has a list for each
// that has ever been set, and none for the rest.
import ./history { Commit, Version }

pub data Revision<T> { version: Version, value: T }

// The newest revision that a version includes.
pub fn last_through<T>(revisions: [Revision<T>]?, version: Version) -> read Revision<T>? {
  list = try revisions
  list.get(count_through(list, version) - 1)
}

// The version of the oldest revision that it doesn't.
pub fn first_after<T>(revisions: [Revision<T>]?, version: Version) -> Version? {
  list = try revisions
  list.get(count_through(list, version))?.version
}

fn count_through<T>(list: [Revision<T>], version: Version) -> Size {
  claim result <= list.size
  claim result == 0 or list[result - 1].version <= version
  claim result == list.size or list[result].version > version

  list.partition_point(revision => revision.version <= version)
}

// The rest is only for claims.

pub spec fn listed<K: Key, T: Copy>(lists: Map<K, List<Revision<T>>>, key: K?) -> [Revision<T>] {
  if key is some(known) and lists.get(known) is some(list) { list } else { [] }
}

pub spec fn are_numbered(commits: [Commit]) -> Bool {
  every at, commit in commits { commit.version == at + 1 }
}

// Every revision of one wire or site, given those that each commit makes.
pub spec fn revisions_in<T: Copy>(
  commits: [Commit],
  made_by: fn(Commit) -> [Revision<T>],
) -> [Revision<T>] {
  last = commits.last() else return []
  revisions_in(commits[..commits.size - 1], made_by) + made_by(last)
}

// Revisions are in order, so those that a version includes come first.
pub proof fn revisions_split_at<T: Copy>(
  commits: [Commit],
  version: Int,
  made_by: fn(Commit) -> [Revision<T>],
) {
  spec all = revisions_in(commits, made_by)
  spec included = revisions_in(commits[..version], made_by)

  require are_numbered(commits), 0 <= version <= commits.size
  require every commit in commits {
    every revision in made_by(commit) { revision.version == commit.version }
  }

  claim included.size <= all.size and all[..included.size] == included
  claim every i in 0..all.size { (all[i].version <= version) == (i < included.size) }
  claim (all.size > included.size)
    == any at in version..commits.size { not made_by(commits[at]).is_empty() }
  claim if all.get(included.size) is some(next) {
    next.version <= commits.size
      and not made_by(commits[next.version - 1]).is_empty()
      and every at in version..next.version - 1 { made_by(commits[at]).is_empty() }
  }

  decreases commits.size

  if version < commits.size {
    revisions_split_at(commits[..commits.size - 1], version, made_by)
  } else if version > 0 {
    revisions_split_at(commits[..version - 1], version - 1, made_by)
  }
}
