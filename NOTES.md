# Notes

## Open questions about the spec
None.

## Rules that must always hold
1. No declaration takes more than is left of its quota, even when declarations arrive together.
2. No declaration is accepted from a section that its harvester isn't licensed for on that day.
3. No declaration is accepted from a section that is resting.
4. A quota is charged exactly the dry weight of its landings, declared and found, as corrected: none
   twice, none missed.
5. Only an inspector can correct a landing, and what was first declared is never lost.
6. A correction that overdraws a quota is recorded and flagged, never hidden.
7. A harvester can't see or use another harvester's licenses or landings, or a found load that names
   nobody, or any finding's inspector or reason. Every correction can be read by those who may see its
   landing, and by nobody else. No reply, refusal or page's `next` depends on what a harvester may not
   see, except through:
   - how much of each quota has been used. That's live, so someone who watches it sees each load's dry
     weight, and knows whose it is if only two share the quota;
   - for a section and a day that the harvester is licensed for, whether it's resting and through
     which season, or else whether it's closed by a later cut (`cut_since`);
   - how many licenses, landings or corrections came before each of their own, since ids count up.
8. Once a token's revocation or replacement has been answered, nothing more is saved with that token,
   even by a request that had already begun.
9. No harvester's declaration is accepted after its deadline, and none is refused as late before it.
10. Only an inspector can record a found load. It's saved with exactly the breaches that applied, by the
    licenses as they were when it was recorded, and its finding never changes.
11. Without `another_load`, no found load is saved beside a landing that it matches, and no declaration
    beside a found load that it matches, even when they arrive together.
12. A harvester is never shown a breach that wasn't recorded for that load, and is shown an empty list only
    if none was. What they're shown never changes, even if a license is issued or revoked later.
13. A write that was saved changes nothing when it's repeated with its key within the day, on any route.
14. No list is answered with part of its query ignored.
15. A request that's too large changes nothing, and never gets a 500, on any route.

## Other rules
**Seasons, sections and rests**
- Each season has to start after the one before it ends, or the change gets 409 `seasons_out_of_order`.
- Otherwise, dates that would leave out a landing as last corrected, even a voided one, get 409
  `landing_outside_season`. A voided landing that's already outside its season blocks no change, and can be
  restored once a season covers its date.
- Both dates of a season, a license or a filter are included.
- Giving a section another's name gets 409 `name_taken`.
- A rest counts seasons whether or not the section has a quota in them. It begins when the cut's season
  ends, so a section can be cut again all through that season.
- A new fallow period applies at once, also to earlier cuts, so it can lengthen or end a rest.
- A correction or a new fallow period can leave a cut inside a rest, which then starts again from that
  cut. The list of sections says when a rest ends by the cuts up to the season that was asked about.

**Quotas**
- A section is under at most one quota in a season.
- A quota's sections can't be changed, but it can be deleted and made again. That gets 409 `quota_in_use`
  if any landing has ever been charged to it, even one that has since been voided or moved.
- A cap can be cut to below what's been used. A quota that's over its cap, for any reason, shows
  `is_overdrawn` and closes its sections until it's back within it. Nothing carries over to the next season.

**Declarations**
- A declaration that doesn't fit is refused whole, and leaves no record.
- Revoking a license reaches back. A load that was landed before that can no longer be declared, and is
  `not_licensed` if it's found.
- A new `declare_within_days` applies at once, so a manager can raise it to let in a late load. A declaration
  is judged by the number and the date as they are when its turn to write comes.
- The list of sections takes no account of deadlines, so a past day can be open and yet too late.

**Corrections and found loads**
- No license, deadline, rest or cap refuses a correction, and landings that were accepted in the meantime
  stand. It's refused if it changes nothing, or moves a landing into the future.
- A correction or a found load gets `no_quota` if its section has none in that season, or doesn't exist. A
  manager can first set one, with a cap of 0 if need be.
- A landing may have any number of corrections. It shows its latest 10, oldest first, and a
  `correction_count`. `GET /corrections?landing_id=` has them all, and is empty for a landing that doesn't
  exist or that the caller may not see.
- A correction's `overdraws` never changes, even once its quota is back within its cap.
- Two loads match if they have the same harvester, section and date, as last corrected. A voided landing
  matches nothing, and nor does one that names nobody.
- A found load's `harvester_id` is checked before its other refusals, and a null is the same as leaving
  it out. No correction changes it: to name someone else, void the load and record it again.
- A landing's `source` is `declared` or `found`, and a declared one has a null `finding`.

**Requests**
- A missing or ended token (401), a wrong role (403) and the hourly limit (429) are refused first. A body
  that's too large (413) comes next, before a 404. That holds even if it's sent in chunks or the route needs
  no body, and it doesn't use up its `Idempotency-Key`.
- A name in a query that a list doesn't take gets 400 `unknown_name`, even with no value, and `field` is the
  first such name. That comes before any bad value.
- A filter with an empty value, such as `?source=`, filters nothing. Landings are filtered by their quota,
  section and date as last corrected.
- A figure with too many decimal places is refused, and not rounded.
- The limits are 100,000 tonnes wet for a load, 100 million for a cap, 1,000 fallow seasons, 10,000 days to
  declare, 200 characters for a name and 2,000 for a reason.
- Each harvester may send 1,000 declarations an hour to each copy of the server. Retries count, and so do
  those that are too large.

**Accounts**
- The admin writes nothing but accounts and tokens. They see each token that they issue, so could act as
  anyone, and are trusted as much as an inspector.
- An account has one role, which never changes. A token lasts until it's replaced or revoked.
