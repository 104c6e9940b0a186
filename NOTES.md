# Notes

## Open questions about the spec
- **How late may a landing be declared?** The spec sets no deadline, so there is none: a landing is
  judged by the date that it declares. A harvester could therefore date a load in an earlier season
  to get round a rest or a spent quota. Each landing shows when it was declared, for inspectors.
- **Does a rest begin at the cut, or when its season ends?** Here, when the season ends. A section
  can be cut again all through the season in which it was first cut.
- **Does a new fallow period apply to earlier cuts?** Here it does, at once, so a manager can
  lengthen or end a rest that has begun.
- **Who makes accounts?** The spec doesn't say. A manager who could would be able to make an
  inspector and correct landings, so it's a fourth role, the admin, who can do nothing else.

## Rules that must always hold
1. No landing takes more than is left of its quota, even when declarations arrive together.
2. Nobody lands seaweed from a section that they aren't licensed for on that day.
3. No landing is accepted from a section that is resting.
4. A quota is charged exactly the dry weight of its landings, as corrected: none twice, none missed.
5. Only an inspector can correct a landing, and what was first declared is never lost.
6. A correction that overdraws a quota is recorded and flagged, never hidden.
7. A harvester can't see or use another harvester's licenses or landings.
