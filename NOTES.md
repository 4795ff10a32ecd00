# Notes

## Open questions about the spec
- **Does a failed try at settling protect a kept home?** The ticket only names the line that settles,
  and later ones. But a try that's too early, or has the wrong capacity, could cut off the home in the
  same way, against rule 13. So any `add` of a clashing wire protects it, and so does a `remove` once
  the clash is reported. A `remove` before that is an ordinary one, and may disconnect the home.
- **Is a new site still the plan's if the crew changes it and changes it back, or matches it to
  another crew's?** The ticket has a crew's own change work as before, which would drop the site. By
  rule 14 it stays in the plan, so a later change by another crew is a clash.

## Rules that must always hold
1. Every connected home has exactly one path to one transformer, and the wires never form a loop.
2. At each version's own loads, no wire carries more than its capacity, and no transformer supplies
   more than its rating.
3. Crews that change different wires and different sites both commit, whenever their combined network
   is valid and they keep rule 7.
4. A crew sees only its snapshot and its own edits, and never overwrites a change that it didn't see.
5. A refused commit changes nothing. It names the broken path, and the other crew's commit if the
   plan was sound alone.
6. A commit that was reported is never lost, and a crash never leaves part of one.
7. A home loses its supply only when one crew's own plan takes away its last wire.
8. No wire ever ends at a retired site, and a retired site never comes back.
9. A refresh stores nothing, and changes no other crew's plan or snapshot.
10. A refresh loses none of the crew's edits.
11. A plan that's never refreshed is judged just as if there were no `refresh`.
12. No edit clears a clash over a wire or a changed site until `check` has reported it, and then one
    line always can.
13. Settling a clash never costs a kept home its supply without warning.
14. A refresh never hides another crew's change to a plan's new site.

## Other rules
- A wire is known by its two ends, in either order, so two sites have at most one wire between them.
- Power may pass through a home to other sites. A transformer's rating covers all of its wires.
- A home is connected while it has a wire. If two plans each leave a home a wire, but together take
  them all, the later is refused for stranding it.
- Every loop is refused, even among dead poles, and so is any path between two transformers. Poles
  with no supply and no homes are allowed.
- Only the combined network is judged, with the newest loads and ratings and the plan's own over
  them. A plan that's unsound on its snapshot commits if newer commits have made it sound.
- A plan's edits may come in any order, except that a site's wires go before it's retired.
- A wire or a site counts as changed even if a later commit changed it back, or the other crew made
  the very same change. Wiring a site doesn't change the site.
- Only a plan's net effect counts, apart from rule 12. A value that's left as on the snapshot is no
  change, and a site that's added and then retired never existed, so its name is still free.
- Two crews may add the same site, and then it's one site. The later is refused if any version since
  it added the site has that name retired, or with another kind, load or rating. The first is named.
- A refusal gives one problem: a clash first, then a wire at a retired site, a loop, a stranded home,
  an overloaded wire, and last an overloaded transformer. Among clashes, a name that was given to a
  different site comes first, then a changed site, and then a changed wire. Of several changed sites,
  the one that was changed first is given.
- The commit that's named is the one since which the plan has had that problem, judging each version
  with the loads and ratings that it had. If several added load to a wire or a transformer, it's the
  one that tipped it over. If several changed the same wire or site as the plan, it's the first since
  the snapshot that the edit was made on. Otherwise none is named if the plan has that problem on its
  snapshot, which is that of its last refresh.
- Where a plan would have left loops or unsupplied homes on an earlier version, a wire's or a
  transformer's load there is that of the homes that have no supply without it. So the commit that
  brought power to a thin wire, or took away its homes' other path, is the one that tipped it over.
  "Without a transformer" means without its wires too, so where the plan would have tied two, a home
  that's fed through one counts as that one's.
- A refresh never fails because of the plan. A wire that it leaves at a retired site is found by
  `check`, and can be removed.
- `check` reports one clash at a time, and only that one can then be settled. A refresh to a newer
  version forgets what was reported, and one that finds nothing newer doesn't.
- Any edit but the one line that settles a clash leaves it. Taking a retirement out of the plan that
  way doesn't put back the site's wires.
- A crew gives up a new site whose name was taken by removing its own wires there and retiring it.
  That needs no `check`, though a clash over one of those wires does.
- After a refresh, a new site that another crew has added alike, and nobody has changed, is both the
  plan's and the snapshot's. Changing or retiring it then changes or retires that one site, and
  clashes as any changed site does.
- A crew can match its new site to another crew's by `load` or `rate`, with no `check`. If theirs has
  been changed, that accepts the change, and the plan no longer adds the site.
- A kept home that a refresh has left with no wire stays stranded until the crew wires it or retires
  it. Unless it's protected, putting a wire back and removing it disconnects it, with no `check`.
- A home is protected, as README.md says, if the plan keeps it just before the line that settles the
  clash. That outlasts a refresh, and ends when `check` reports the home stranded for any reason. A
  plan that no longer takes any of its wires doesn't strand it.
- "Sites rechecked" counts the ends of the changed wires, the changed and retired sites, and their
  supply paths. A new site only counts if it's wired. Where one of those sites has no supply, other
  dead poles that are joined to it may be counted too, so two plans that mirror each other can differ.
- `log` lists a commit's new sites with their final values, then its changed and retired sites in
  name order, and then its wires.
- A refusal ends the transaction. A commit that changes nothing makes no version.
- An unsound `check` doesn't change the exit code. A transaction that's still open when the script
  ends is a mistake, and isn't stored.
- A commit has one sync, of the log, so `synced` can be left behind. README.md says what that risks.
