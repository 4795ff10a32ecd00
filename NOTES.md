# Notes

## Open questions about the spec
- **When does a home stop being "connected"?** The spec doesn't say. Here a home is connected while
  it has a wire, and a crew disconnects it by removing its last wire in its own plan. If two plans
  each leave a home a wire, but together take them all, nobody meant to disconnect it. The later
  commit is then refused for stranding it, although a home with no wires is otherwise valid.
  That's an exception to the spec's rule that both commit. Without it, the home would lose its
  supply, and neither crew would be told.
- **Is a loop that no home depends on valid?** Here it isn't. Any loop is refused, even among dead
  poles, and so is any path between two transformers. Poles with no supply and no homes are allowed.
- **Can a home's load change, or a site be removed?** The spec's transactions only change wires.
  Here they can also add sites (transformers, poles and homes), which then never change.
- **Are two new sites of one name the same site?** Here they are, if their kind and load match. So if
  two crews each mean a different home by H9, the map counts one load, and neither crew is told.
  The alternative is to refuse the later commit.
- **How much should guard the newest commits against damage?** The log is synced at each commit, but
  `synced` isn't. If that file is lost or left behind, and the log's end is damaged before the next
  `begin` or `commit`, the damaged commits are dropped as torn, with no warning. Syncing it too would
  cover a power cut, at the cost of a second sync for each commit.

## Rules that must always hold
1. Every connected home has exactly one path to one transformer, and the wires never form a loop.
2. No wire carries more than its capacity, counting every home that it supplies.
3. Crews that change different wires both commit, whenever their combined network is valid and they
   keep rule 7.
4. A crew sees only its snapshot and its own edits, and never overwrites a change that it didn't see.
5. A refused commit changes nothing. It names the broken path, and the other crew's commit if the
   plan was sound alone.
6. A commit that was reported is never lost, and a crash never leaves part of one.
7. A home loses its supply only when one crew's own plan takes away its last wire.

## Other rules
- A wire is known by its two ends, in either order, so two sites have at most one wire between them.
- Power may pass through a home to other sites. A transformer has no capacity of its own.
- Only the combined network is judged. A plan that's unsound on its snapshot commits if newer commits
  have made it sound, and its edits may come in any order.
- A wire counts as changed even if a later commit changed it back, or the other crew made the very
  same change. An edit that a crew undoes within its own transaction doesn't count.
- Two crews may add the same site, and then it's one site. If its kind or load differs, the later
  commit is refused.
- A refusal gives one problem: a clash first, then a loop, a stranded home, and last an overload.
- The commit that's named is the one since which the plan has had that problem. If several added
  load to a wire, it's the one that tipped it over. If several changed the same wire as the plan,
  it's the first since the snapshot. None is named if the plan has that problem alone.
- Where a plan would have left loops or unsupplied homes on an earlier version, a wire's load there
  is that of the homes that have no supply without it. So the commit that brought power to a thin
  wire, or took away its homes' other path, is the one that tipped it over.
- A refusal ends the transaction. A commit that changes nothing makes no version.
- An unsound `check` doesn't change the exit code. A transaction that's still open when the script
  ends is a mistake, and isn't stored.
