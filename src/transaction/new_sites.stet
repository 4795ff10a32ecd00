// What becomes of a plan's new site when another crew adds one of the same name.
part of transaction

// A new site's state, as of some version. The crew's lines go by the state on its snapshot.
type NewSiteState =
  // No other site has the name. The crew changes it in `new_sites`, and retiring it removes it.
  | alone
  // Since this commit, a different site has had the name, which is a name clash. The crew's lines
  // still change or retire its own site, and not that one.
  | taken(since: Version)
  // Another crew has added it alike, so they're one site, which the crew changes or retires like
  // any of the snapshot's. It stays in `new_sites`, so that another crew's change makes it taken.
  | shared
  // It was shared, and the crew has an edit of it in `changed_sites`. Another crew's change is a
  // site clash, and settling that removes the site from both. If the edit is undone first, the site
  // is shared again.
  | shared_and_changed

fn Transaction.new_site_state(
  self,
  history: History,
  name: Str,
  kind: Kind,
  version: Version,
) -> NewSiteState {
  other = history.sites[history.id_at(name, version) else return :alone]
  if other.added_as != kind { return :taken(other.added_in) }

  // A change that comes after the crew's own clashes with that edit, and doesn't take the name.
  own_change = @changed_sites.get(name)?.made_on
  if history.first_site_change_after(name, 0) is some(first)
      and first <= (own_change else version) {
    return :taken(first)
  }

  if own_change is none { :shared } else { :shared_and_changed }
}

// Whether the crew's lines about a name go to a new site of its own, and not to the snapshot's.
fn Transaction.is_own_site(self, history: History, name: Str) -> Bool {
  kind = @new_sites.get(name) else return false
  match @new_site_state(history, name, kind, @snapshot) {
    :alone | :taken(_) => true
    :shared | :shared_and_changed => false
  }
}

// Matching a site that has taken the name makes the two shared. But if that one has been changed,
// the crew is accepting the change, and no longer adds a site.
fn Transaction.set_own_site(edit self, history: History, name: Str, kind: Kind) {
  accepts_a_change = kind == @snapshot_kind(history, name)
    and history.first_site_change_after(name, 0) is some(first)
    and first <= @snapshot
  if kind is :retired or accepts_a_change {
    @new_sites.remove(name)
  } else {
    @new_sites.set(name, kind)
  }
}
