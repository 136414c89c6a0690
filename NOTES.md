# Notes

## Open questions about the spec
- **How many clean crossings are enough?** A fixed number would pass a rare bug that's still there. So we ask for a minimum in one newer build (20 by default), and also for enough in all newer builds together that the old bug should have struck three times.
- **When is a stuck player's next report a new incident?** Once the player has got away, and five seconds have passed without trouble. So a second mishap within five seconds of the first is taken for part of it.
- **What is "newer"?** Builds are whole numbers on one line of development, and a larger one is newer. Branches and separate worlds each need their own server.
- **What is there to test?** The server has no map, so a designer names the box in which to look for untested areas.
- **Who may send and read?** The spec has no accounts, so anyone who can reach the ports may. Nothing can be taken back, including reports that name the wrong build.

## Rules that must always hold
1. A spot is called fixed only after enough clean crossings in a build that's newer than every build in which it had an incident.
2. A crossing isn't clean unless we saw all of it, and the player had no trouble during it or just after.
3. One player stuck for an hour counts as one incident.
4. Incidents that are further apart in height than the clustering radius are never in the same spot.
5. A report that was acknowledged counts exactly once, even if datagrams are lost, repeated or reordered, or the server crashes.
6. A spot keeps its number and its history from one build to the next.
7. An area is listed as untested exactly when nobody has been there.
