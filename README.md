# rewire

`rewire` stores a map of a neighborhood's transformers, poles and homes, for crews that rewire it at
the same time. Each crew makes its plan on a snapshot of the map, where it can't see the others'. So
two plans can each look sound, and together make a loop, strand a home or overload a wire.

When a crew commits, `rewire` combines its plan with the commits that came in meanwhile, and
rechecks the supply paths that it affects. It then stores the plan durably as the map's next
version, or refuses it, and names the broken path and the commit that it collides with.

## Try it

Build the program with `stet build -o tmp/rewire`. These commands then make an empty store, and run
a script in which two crews each add a home to a pole that only has power for one.

```sh
tmp/rewire init tmp/map
tmp/rewire run tmp/map <<END
# The wire from the transformer to the pole can carry 10.
survey begin
survey transformer T1
survey pole P1
survey add T1 P1 10
survey commit

# Each new home has a load of 6.
ann begin
bob begin
ann home H1 6
ann add P1 H1 8
bob home H2 6
bob add P1 H2 8
ann commit
bob check
bob commit
END
```

Bob's plan is sound on his snapshot, but Ann has committed first, so the run prints this and exits
with 1:

```text
survey: began on version 0
survey: committed version 1 (2 sites rechecked)
ann: began on version 1
bob: began on version 1
ann: committed version 2 (3 sites rechecked)
bob: sound on its snapshot
bob: refused: overload: T1 - P1, where wire T1 - P1 would carry 12 of 10
  collides with version 2, committed by ann
```

Three more commands show what was stored. `show` and `path` look at the newest version, unless you
add `--at VERSION`.

    tmp/rewire show tmp/map      # lists the sites and wires, with their loads and limits
    tmp/rewire path tmp/map H1   # lists the wires that supply H1
    tmp/rewire log tmp/map       # lists who changed what

For a loop and a stranded home, run examples/hillside.txt and then examples/collisions.txt on a new
store. In the path of a stranded home, `-x-` marks a wire that's gone.

## Scripts

`rewire run STORE SCRIPT` reads a script from a file. With no file, it reads standard input a line
at a time. Each line begins with a crew's name, and crews' lines may be interleaved. Any number of
runs can share a store. A *site* is a transformer, a pole or a home.

| Line | What it does |
|-|-|
| `CREW begin`, `CREW begin at VERSION` | Takes a snapshot of the newest version, or an older one |
| `CREW transformer NAME`, `CREW pole NAME`, `CREW home NAME LOAD` | Adds a site |
| `CREW load HOME LOAD` | Sets a home's load |
| `CREW rate TRANSFORMER RATING` | Sets the most that it may supply, over all its wires. `none` lifts the limit, and a transformer starts with none |
| `CREW retire SITE` | Takes a site that has no wires off the map. Its name can't be used again |
| `CREW add SITE SITE CAPACITY` | Adds a wire |
| `CREW remove SITE SITE` | Removes a wire. To change its capacity, remove it and add it again |
| `CREW refresh` | Moves the snapshot to the newest version, with the crew's edits still over it |
| `CREW check` | Says whether the plan is sound on its own snapshot |
| `CREW commit`, `CREW abort` | Ends the transaction |

A name is one word, and a word that begins with `#` starts a comment. Loads, ratings and capacities
are whole numbers from 0 to 2^63 - 1. Lines end in LF or CR LF. Anything but white space after a
carriage return is a mistake, even in a comment.

A snapshot, like `--at`, has the sites, loads and ratings of its own version.

## Exit codes

| Code | Meaning |
|-|-|
| 0 | Nothing was refused. |
| 1 | A commit was refused, and the script ran on to its end. |
| 2 | There was a mistake in the command or the script, which stopped there. Earlier commits stand. |
| 3 | A file couldn't be read or written, or the store is missing or damaged. |

## When a commit is refused

A commit is refused for one of three reasons.

**The combined map isn't valid.** It would have a loop, a home whose wires lead to no transformer,
an overloaded wire or transformer, or a wire at a retired site.

**The plan has a clash.** A plan *clashes* if another commit has changed one of the same wires or
sites, since the snapshot that the crew made that edit on. So the first to commit wins. It also
clashes if it adds a site that another commit has added differently, or has changed or retired.
Wiring a site doesn't change it, so one crew may raise a home's load while another moves it.

**A home that the plan keeps would have no wire.** A plan *keeps* a home if it takes one of the
home's wires, leaves it another, and doesn't retire it. If other crews have taken the rest, the home
is stranded. A plan that itself takes a home's last wire disconnects it on purpose, which is
allowed.

## Refreshing a plan

A refusal ends the transaction. So a crew whose plan has been open a while can `refresh`, `check`,
and mend what it finds, before it commits. The refresh itself reports no fault, and `log` gives its
version as the one that the commit was planned on.

A refresh doesn't clear a clash. To *settle* one over a wire or a changed site, first have `check`
report that very clash, on the current snapshot, since no edit clears it until then. Next, give the
one line that sets the wire or the site as the snapshot has it (see `show --at`), which is an `add`,
`remove`, `load`, `rate` or `retire`. That line is never a mistake, and takes just that edit out of
the plan, even a retirement. Make the change afresh if you still want it.

A kept home is still kept if a refresh shows that others have taken its other wires. If the crew
settles a clash over one of a kept home's wires, the home becomes *protected*, which means that it's
still kept even if the crew takes its last wire, by that line or a later one. To mend a stranded
home, wire it or retire it. To disconnect it on purpose, have `check` report it stranded, and then
put a wire back and remove it.

A new site that another crew has added alike stays in the plan through a refresh. So the plan still
clashes if another crew then changes or retires that site.

## Known limits

These three concern plans, and the next section has those of the files.
- If you disconnect a home on purpose, and refresh while another crew has a wire on it, the plan
  keeps that home. Once their wire is gone, it's stranded. Refresh, and disconnect it again as
  above.
- If another crew has added your new site alike, retiring it after a refresh retires theirs for
  good. Nothing tells you that it's no longer just yours.
- Another crew can be blamed though the plan was already unsound on its snapshot. That happens if
  their commit changes the fault, as by lengthening a loop or moving a home whose load was too
  great, or adds a fault that's reported sooner.

## The files

A store is a folder. `commits.log` has a checksummed line for each commit, and `synced` notes the
last one known to be on disk. A commit that a crash tore is dropped. Damage to one that's known to
be on disk is reported, and the store won't open until both files are restored. A run that's killed
or exits with 3 may have stored a commit that it didn't report, so look at `log` before you repeat
it.

`init` refuses a folder that already has either name. Without `synced`, any number of damaged
commits at the end of the log pass for a torn one, and the next `begin`, `refresh` or `commit`
erases them with no warning. A power cut can leave `synced` behind the log until one of those renews
it, with the same risk to the commits after it.

So back up both files, while the store is idle. If `synced` is copied a commit later than the log,
the copy is reported as damaged, though its log is whole. Deleting that copy's `synced` opens it.

A store from before sites could change opens as it is. Once a commit has changed a load, set a
rating or retired a site, builds from that time report the store as damaged, and leave it alone.

Each run reads the whole log into memory, which takes about 0.3 s and 200 MB for 200,000 sites.
Finding the commit behind a refusal takes time in proportion to the plan's supply paths, plus what
has changed since its snapshot. A refresh to a newer version goes through the plan once, which takes
about 0.05 s for 100,000 edits.

## What is proved, and what is only tested

`stet prove` proves the program's claims for every input, and `stet test --scripts` runs its tests.
The main claims are on `Engine.commit` and `Store.commit`. They rest on src/graph.stet, which says
what a valid network is, and src/committed.stet, which says what a list of commits means.

**Proved:**
- After each commit, every home that has a wire has exactly one path to one transformer, and there
  are no loops. The loads of the homes whose paths use a wire add up to no more than its capacity,
  and those that a transformer supplies to no more than its rating. No wire ends at a retired site.
  All of that is by the loads, ratings and retirements committed up to that version.
- A plan is accepted if the combined network is valid, the plan has no clash, and every home that it
  keeps still has a wire. No other plan is accepted. So rechecking just the affected paths gives the
  whole network's verdict.
- The map that a commit is judged against, and any version that's read for `show` or `path`, has
  just the wires, capacities, loads, ratings and retirements that were committed.
- A crew sees the wires of its snapshot and its own edits, and no others. Adding or removing a wire
  changes that one wire of its plan.
- No commit takes a home's last wire, unless the crew's own plan left it none or retires it.
- A refresh commits nothing and adds no line to the log. It moves the snapshot to the newest
  version.
- A refresh loses no edit and no new site, so another crew's change to one is still a clash.
- After a refresh, a plan that clashed still does, and a home that was kept still is.
- No edit clears a clash that a refresh has brought in, over a wire or a changed site, unless
  `check` has given that very clash as its answer on the current snapshot. After that, the line that
  sets it as the snapshot has it is no mistake. It takes that edit out of the plan, and leaves the
  plan's other wires and changed sites.
- A protected home stays so, through every edit and refresh, until `check` answers that it's
  stranded. Meanwhile the plan's commit can't take its last wire, unless it retires the home. That
  settling a clash protects just the homes that the plan keeps is only tested.
- A plan that's never refreshed clashes only with commits since its one snapshot, and keeps only
  homes at which the crew can see a wire.
- A refused commit leaves the map and its history in memory as they were, and adds no line to the
  log.
- The store only answers that a commit is made after it has added one line and synced it. That
  line passes its checksum, and holds this crew's commit under the version that's reported.

**Where the proofs stop:**
- They cover the calls that return. That a fair plan never makes the program panic or hang is only
  tested, and the store can still fail to save one if a file can't be read or written.
- They begin with a crew's plan, on a version that exists, and end with the store's answer. Turning
  a script into that plan is only tested: which crew a line belongs to, which version `begin` gives,
  and which edits are mistakes, apart from those that settle a clash. So is the rest of adding,
  changing or retiring a site in a plan, including which snapshot that edit counts as made on, and
  that a retired site never comes back.
- Which problem `check` finds is only tested, as is printing. So is that a refresh leaves other
  crews' plans alone.
- They're about the commits that a run has taken in. That those are the ones in the log, whatever
  crashes and other runs have done, is only tested.

**Also checked at run time.** Before a change is made to a map, the sites that it touches are
checked a second time, and the program stops if that fails. The proof that every map in memory is
valid rests on this check.

**Only tested:**
- Random crews race to change wires and sites, and refresh, and are compared with a slow model. That
  tests what `check` says, that a refusal names a real fault, that of several problems it's the
  first in NOTES.md's order, and that the commit which it names is exactly the one that NOTES.md
  says. A small map tries each pair of kinds of problem, and that a refresh just before a commit
  doesn't change its verdict.
- Random lines are run on a tiny map, where crews clash often. That tests that settling never cuts
  off a kept home without warning, that such a home can still be retired or disconnected, that a
  report excuses no other mistake, and that a new site is committed as its crew wrote it.
- A simulation tries two runs at once, and kills, power cuts and disk failures during a commit. It
  tests that no reported commit is lost to them.
- Examples test which sites a snapshot has, which old path is shown for a stranded home, reading the
  log, an old store, damage, a killed run's unsynced commit, scripts, and what's printed. The script
  under "Try it" is run just as it's shown.
- Large runs try eight processes at once, a map of 200,000 sites, a plan that retires 200,000, one
  of 98,000 edits that's refreshed 10,000 times, one that settles 49,000 clashes, and refusals of
  plans that are 20,000 commits behind.

NOTES.md has the choices that were made where the spec is silent.
