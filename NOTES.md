# Notes

## Open questions about the spec
- **When does a home stop being "connected"?** The spec doesn't say. Here a home is connected while
  it has a wire, and a crew disconnects it by removing its last wire in its own plan. If two plans
  each leave a home a wire, but together take them all, nobody meant to disconnect it. The later
  commit is then refused for stranding it, although a home with no wires is otherwise valid.
- **Is a loop that no home depends on valid?** Here it isn't. Any loop is refused, even among dead
  poles, and so is any path between two transformers. Poles with no supply and no homes are allowed.
- **Can a home's load change, or a site be removed?** The spec's transactions only change wires.
  Here they can also add sites (transformers, poles and homes), which then never change.

## Rules that must always hold
1. Every connected home has exactly one path to one transformer, and the wires never form a loop.
2. No wire carries more than its capacity, counting every home that it supplies.
3. Crews that change different wires both commit, whenever their combined network is valid.
4. A crew sees only its snapshot and its own edits, and never overwrites a change that it didn't see.
5. A refused commit changes nothing. It names the broken path, and the other crew's commit if the
   plan was sound alone.
6. A commit that was reported is never lost, and a crash never leaves part of one.
7. A home loses its supply only when one crew's own plan takes away its last wire.
