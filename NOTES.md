# Notes

README.md explains the words "clash", "settle", "keep" and "protected".

## Rules that must always hold
1. Every connected home has exactly one path to one transformer, and the wires never form a loop.
2. At each version's own loads, no wire carries more than its capacity, and no transformer supplies
   more than its rating.
3. Crews that change different wires and different sites both commit, whenever their combined network
   is valid and they keep rule 7.
4. A crew sees only its snapshot and its own edits, and never overwrites a change that it didn't see.
5. A refused commit changes nothing. It names the broken path, and the other crew's commit if the
   plan was sound alone.
6. A commit that was reported is never lost, and a crash never leaves part of one.
7. A home loses its supply only when one crew's own plan takes away its last wire, and settling a
   clash never does that to a kept home without warning.
8. No wire ever ends at a retired site, and a retired site never comes back.
9. A refresh stores nothing, and changes no other crew's plan or snapshot.
10. A refresh loses none of the crew's edits or new sites, so it never hides another crew's change to
    one of them.
11. No edit clears a clash over a wire or a changed site until `check` has reported it, and then one
    line always can.

## Other rules

### The network
- A wire is known by its two ends, in either order, so two sites have at most one wire between them.
- A home is connected while it has a wire, and power may pass through it to other sites.
- Every loop is refused, even among dead poles, and so is any path between two transformers. Poles
  with no supply and no homes are allowed.

### Plans
- A plan's edits may come in any order, and only their net effect counts, apart from rule 11. A value
  that's left as on the snapshot is no change, and a site that's added and then retired never existed,
  so its name is still free.
- Only the combined network is judged, with the newest loads and ratings and the plan's own over
  them. A plan that's unsound on its snapshot commits if newer commits have made it sound.
- A plan's new sites stay in the order that they were added. Its wires are in the order that they were
  first edited, except that when one's edit is undone or settled, the last takes its place.
- A refresh never fails because of the plan. A wire that it leaves at a retired site is found by
  `check`, and can be removed.
- A refusal ends the transaction. A commit that changes nothing makes no version.
- A transaction that's still open when the script ends is a mistake, and isn't stored.

### Clashes
- A wire or a site counts as changed even if a later commit changed it back, or the other crew made
  the very same change.
- A refresh to a newer version forgets what `check` has reported. One that finds nothing newer doesn't.
- Settling a retirement doesn't put back the site's wires.

### New sites
- Two crews may add the same site, and then it's one site. The later crew's name is *taken*, which is a
  clash, if any version since it added the site has that name retired, or with another kind, load or
  rating.
- After a refresh, a new site that another crew has added alike, and nobody has changed, is both the
  plan's and the snapshot's. Changing or retiring it then changes or retires that one site, and
  clashes as any changed site does. If the crew changes it back, it's still the plan's new site.
- A crew whose name was taken can match its site to the other by `load` or `rate`, with no `check`.
  The site is still the plan's, unless the other has been changed. Then matching accepts that change,
  and the plan no longer adds the site.
- Or it can give up its site, by removing its own wires there and retiring it. That needs no `check`
  either, though a clash over one of those wires does.

### Kept homes
- A kept home that a refresh has left with no wire, and that isn't protected, is disconnected by
  putting a wire back and removing it, with no `check`.
- A try at settling protects a kept home too. That's any `add` of a clashing wire, or a `remove` once
  the clash is reported. A `remove` before that is an ordinary one, and may disconnect the home.
- A home is protected if the plan keeps it just before such a line. For a new home whose name was
  taken, the other site's wires don't count toward that.
- Protection outlasts a refresh, and ends when `check` reports the home stranded for any reason. A plan
  that no longer takes any of the home's wires doesn't strand it.

### What's reported
- A refusal or a `check` gives one problem: a clash first, then a wire at a retired site, a loop, a
  stranded home, an overloaded wire, and last an overloaded transformer. An unsound `check` doesn't
  change the exit code.
- Among clashes, a taken name comes first, then a changed site, and then a changed wire. Of several
  changed sites, the one that another crew changed first is given. Of several names or wires, it's the
  first in the plan's order.
- The commit that's named is the one since which the plan has had that problem, judging each version
  with the loads and ratings that it had. If several added load to a wire or a transformer, it's the
  one that tipped it over. For a clash, it's the first that clashes, since the snapshot that the edit
  was made on. Otherwise none is named if the plan has that problem on its snapshot, which is that of
  its last refresh.
- Where a plan would have left loops or unsupplied homes on an earlier version, a wire's or a
  transformer's load there is that of the homes that have no supply without it. So the commit that
  brought power to a thin wire, or took away its homes' other path, is the one that tipped it over.
  "Without a transformer" means without its wires too, so where the plan would have tied two, a home
  that's fed through one counts as that one's.
- "Sites rechecked" counts the ends of the changed wires, the changed and retired sites, and their
  supply paths. A new site only counts if it's wired. Where one of those sites has no supply, other
  dead poles that are joined to it may be counted too, so two plans that mirror each other can differ.
- `log` lists a commit's new sites with their final values, then its changed and retired sites in
  name order, and then its wires. New sites and wires are in the plan's order.
