# rewire

A versioned store for a neighborhood's transformers, poles and homes. Crews plan on snapshots of the
map. At commit, `rewire` combines a plan with newer commits and rechecks only the supply paths that
it affects. It then stores the plan durably, or names the broken path and the commit that it
collides with.

## Try it

    stet build -o tmp/rewire
    tmp/rewire init tmp/map
    tmp/rewire run tmp/map examples/hillside.txt
    tmp/rewire run tmp/map examples/collisions.txt

In the second script, six crews make plans that are each sound alone. Three are refused:

    bob: refused: stranded home: H4 - P3 -x- P2 - P1 - T1
      collides with version 2, committed by ann
    cat: refused: overload: T1 - P1, where wire T1 - P1 would carry 18 of 15
      collides with version 2, committed by ann
    eve: refused: loop between transformers: T2 - P4 - P5 - P3 - P2 - P1 - T1
      collides with version 3, committed by dan

`-x-` marks a wire that's gone. To see what was stored:

    tmp/rewire show tmp/map             # the sites and wires, with each wire's load
    tmp/rewire path tmp/map H1 --at 1   # the wires that supplied H1 in version 1
    tmp/rewire log tmp/map              # who changed what

## Scripts

`run` reads a file, or standard input a line at a time. Each line begins with a crew's name, and
crews' lines may be interleaved. Any number of runs can share a store.

| Line | What it does |
|-|-|
| `CREW begin`, `CREW begin at VERSION` | Takes a snapshot of the newest version, or an older one |
| `CREW transformer NAME`, `CREW pole NAME`, `CREW home NAME LOAD` | Adds a site |
| `CREW add SITE SITE CAPACITY` | Adds a wire |
| `CREW remove SITE SITE` | Removes a wire. To change its capacity, remove it and add it again |
| `CREW check` | Says whether the plan is sound on its own snapshot |
| `CREW commit`, `CREW abort` | Ends the transaction |

A name is one word, and a word that begins with `#` starts a comment. Loads and capacities are whole
numbers from 0 to 2^63 - 1. If two crews change the same wire, the first to commit wins.

| Exit code | Meaning |
|-|-|
| 0 | Nothing was refused |
| 1 | A commit was refused, and the script ran on to its end |
| 2 | A mistake in the command or the script, which stopped there. Earlier commits stand |
| 3 | A file couldn't be read or written, or the store is missing or damaged |

## The files

A store is a folder. `commits.log` has a checksummed line for each commit, and `synced` notes the
last one known to be on disk. A commit that a crash tore is dropped. Damage to one that's known to
be on disk is reported, and the store won't open until both files are restored. A run that's killed
or exits with 3 may have stored a commit that it didn't report, so look at `log` before you repeat it.

Each run reads the whole log into memory, which takes about 0.3 s and 200 MB for 200,000 sites. To
find the commit behind a refusal, the plan is tried on each earlier version in turn, back to that
commit. So a large plan on a very old snapshot can take seconds to refuse.

## How far it's been checked

**Checked on every commit, by a check that's proved to be enough.** Before a change is stored, the
sites that it touches are checked a second time, and the program stops if that fails. It's proved
(src/network.stet and src/guarantees.stet) that in the whole network in memory:
- every home that has a wire has exactly one path to one transformer, and there are no loops;
- the loads of the homes whose paths use a wire add up to no more than its capacity.

**Proved:** a refused commit leaves the map and its history in memory as they were, and adds no line
to the log. The store only answers that a commit is made after a line has been added and synced.

**Only tested:**
- Against a slow model, with random crews racing: that the network has just the wires that were
  committed, at every version; that a plan commits whenever the combined network is valid and no
  wire clashes; that no home is disconnected by accident; and that a refusal names a real fault, and
  a newer commit if the plan was sound alone. That it's the right commit is tested by examples.
- By simulation: kills, power cuts and disk failures during a commit, and two runs at once.
- By examples: snapshots, the log's format, damage to it, scripts, and what's printed.
- With the built program: eight processes at once, and a map of 200,000 sites.

NOTES.md has the choices that were made where the spec is silent.
