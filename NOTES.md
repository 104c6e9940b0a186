# Notes

## Open questions about the spec
None.

## Rules that must always hold
1. No declaration takes more than is left of its quota, even when declarations arrive together.
2. No declaration is accepted from a section that its harvester isn't licensed for on that day.
3. No declaration is accepted from a section that is resting.
4. A quota is charged exactly the dry weight of its landings, declared and found, as corrected: none
   twice, none missed.
5. Only an inspector can correct a landing, and what was first declared is never lost.
6. A correction that overdraws a quota is recorded and flagged, never hidden.
7. A harvester can't see or use another harvester's licenses or landings, or their corrections, or a
   found load that names nobody, or any finding's inspector or reason. No reply, refusal or page's `next`
   depends on those, except through:
   - how much of each quota has been used;
   - for a section and a day that the harvester is licensed for, whether it's resting and through
     which season, or else whether it's closed by a later cut (`cut_since`);
   - how many licenses, landings or corrections came before each of their own, since ids count up.
8. Once a token's revocation or replacement has been answered, nothing more is saved with that token,
   even by a request that had already begun.
9. No harvester's declaration is accepted after its deadline, and none is refused as late before it.
10. Every correction can be read by those who may see its landing, and by nobody else.
11. Only an inspector can record a found load. It's saved with exactly the breaches that applied, and its
    finding never changes.
12. Without `another_load`, no found load is saved beside a landing that it matches, and no declaration
    beside a found load that it matches, even when they arrive together.
13. A harvester is never shown a breach that wasn't recorded for that load, and is shown an empty list only
    if none was.
14. A write that was saved changes nothing when it's repeated with its key within the day, on any route.
15. No list is answered with part of its query ignored.
16. A request that's too large changes nothing, and never gets a 500, on any route.

## Other rules
- Seasons don't overlap, and are added in order. There may be days between them, when all is closed.
  A rest counts seasons, and not years, whether or not the section has a quota in them.
- A rest begins when the cut's season ends, so a section can be cut again all through that season.
- A new fallow period applies at once, also to earlier cuts, so it can lengthen or end a rest.
- A correction or a new fallow period can leave a cut inside a rest, which then starts again from that
  cut. The list of sections says when a rest ends by the cuts up to the season that was asked about.
- A season's dates can change, but not so as to leave a landing outside it, even a voided one. It's
  the date as last corrected that counts. A voided landing that an earlier release left outside blocks
  no change, and can be restored once a season covers its date.
- A section is under at most one quota in a season, and is closed if it has none.
- A quota's sections can't be changed. It can be deleted and made again until its first landing.
  Deleting it may take longer the more sections it has.
- A cap can be cut to below what's been used. The quota then shows as overdrawn.
- Both dates of a season or a license are included. A revoked license allows no further declaration,
  even of a load that was landed before it was revoked.
- A declaration that doesn't fit is refused whole, and leaves no record.
- A new `declare_within_days` applies at once, to every harvester, and landings that were accepted stand.
  A declaration is judged by the number and the date as they are when its turn to write comes.
- The list of sections takes no account of deadlines, so a past day can be open and yet too late.
- A declaration for an earlier season is refused (`cut_since`) if its rest would cover a season in which
  the section has since been cut.
- A correction records what happened, so no license, deadline, rest or cap refuses it, and landings
  that were accepted in the meantime stand. It does need a quota to charge: if the true section had none
  in that season, a manager first sets one, with a cap of 0 if need be.
- A found load needs a quota in the same way, and one from a section that doesn't exist gets `no_quota`.
- A found load's `harvester_id` is checked before its other refusals, and a null is the same as leaving
  it out. No correction changes it: to name someone else, void the load and record it again.
- A found load is judged by the licenses as they are when it's recorded, so it's `not_licensed` if the
  license has been revoked since it was cut.
- The breaches that a harvester is shown never change. Whether they may learn of a rest goes by their
  license when the load was recorded, so one that's issued or revoked later makes no difference.
- A filter with an empty value, such as `?source=`, filters nothing.
- If a list's query has both an unknown name and a bad value, the unknown name is what's refused.
- A correction has `overdraws: true` if it took more from a quota and left it over its cap. That stays
  on the correction. The quota's `is_overdrawn` lasts, and its sections are closed, until it's back
  within its cap. Nothing carries over to the next season.
- A landing may have any number of corrections, since a wrong figure must always be correctable.
- Correcting `wet_kg` to 0 voids a landing: it's charged nothing, and causes no rest.
- A correction that changes nothing is refused, and so is one that moves a landing into the future.
- A figure with too many decimal places is refused, and not rounded. A water fraction is under 1.
- The limits are 100,000 tonnes wet for a load, 100 million for a cap, 1,000 fallow seasons, and 1,000
  declarations an hour for each harvester on each copy of the server. One that's too large counts as one.
- Accounts are made by a fourth role, the admin, who writes nothing else. The admin sees each token
  that they issue, so could act as anyone, and is trusted as much as an inspector.
- A harvester may learn what rule 7 lists, and no more. A shared balance is live, so someone who watches
  it sees each load's dry weight, and knows whose it is if only two share the quota.
- An account has one role, which never changes. A token lasts until it's replaced or revoked.
