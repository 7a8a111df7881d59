# Notes

## Open questions
- **Should work move to a core that has no room for it?** The spec says to relocate what can be
  relocated, so it moves, and the report marks that core as overloaded.
- **Which kernel code depends on a postponed request?** The spec doesn't say how a user would tell
  us, so all of it does, apart from other requests.
- **Are the loop's own system calls lost time?** We say no, since the loop asked for them. The
  postponed requests that such a call sets off are lost time.

## Rules that must always hold
1. My pinned work is never moved, and other work only goes to a core that I allowed.
2. Everything that can leave the quiet core does, and nothing is moved onto it.
3. The tick is stopped only while no task or timer needs it, and it's stopped whenever nothing does.
4. A request is postponed only if I said that it can wait. It's never dropped, and it finishes
   before the quiet core runs any other kernel code.
5. The disturbances that are listed add up to exactly the time that my loop lost.
6. The load that's added to the other cores is exactly the work that left the quiet core.
