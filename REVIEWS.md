# Reviews

## 2027-01-06, at 1172cbf
Two small bugs. No wrong balance, lost record, panic or 500 was seen.

### Tried, on real servers and Postgres
- Edge and malformed weights, dates, ids, text, filters and patches. Every write route as each role and as a
  stranger. Moving a season onto the next, and a shore whose date is ahead of UTC's.
- A retry of every write on a second copy, 40 at once under one key, and one after its token was replaced.
- 300 declarations with retries, while the server was killed twice. Just the 200 that fit were charged.
- 1,500 corrections, moves, voids, found loads, declarations and fallow changes, 30 at a time on two copies.
  Every balance was then the sum of its landings.
- 600,000 landings and 54,000 corrections. The lists, filters and writes that were timed took 0.11 s at most.
- Truncating the landings or the corrections in the database, which it refused.

### Bugs, worst first
1. **A finding tells a harvester of someone else's later cut, while the section is resting.**
   - Input: seasons 1 to 3 are the years 2025 to 2027, each with a quota and 1,000 days to declare. Two sections
     have a fallow period of 1. Ann is licensed for both in 2026 only, and Bo throughout. Bo declares a load
     from each on 2025-06-01, and from the first alone on 2027-01-05. An inspector records a load of Ann's from
     each, dated 2026-12-31, and Ann reads them.
   - Right answer: the same breaches on both. Rule 7 lets her learn that a section is resting, "or else" that
     it's closed by a later cut. Her list of sections and her refusals keep to that, and say `resting` of both.
   - What it did: she got `["resting","cut_since"]` on the first and `["resting"]` on the second. So she learns
     which section was cut in 2027, when she had no license.
   - The ticket and README.md give her the breaches that inspectors see, so the owner may prefer to loosen
     rule 7. NOTES.md's open question covers only loads that are `not_licensed`.
2. **The two token routes ignore `Idempotency-Key`, so a retry can end a working token.**
   - Input: as the admin, `DELETE /accounts/6/token` with a key, issue a new token, and repeat the `DELETE` with
     its key. Or send `POST /accounts/6/token` twice under one key.
   - Right answer: the repeat changes nothing. README.md says that the header makes a write safe to retry, and
     that a retry gets the first answer exactly. Neither it nor NOTES.md names an exception.
   - What it did: the repeated `DELETE` revoked the new token, which then got 401. The repeated `POST` gave
     another token, and the first got 401. A comment in the code intends that for `POST`, but no user is told.

### Known gaps, for the owner to decide
Each follows from README.md or NOTES.md, and was tried. The owner has already accepted some.
- **A load that's cut between two seasons can't be recorded.** A found load of that date gets `no_quota`, and
  so does a correction to that date. NOTES.md's remedy, a quota with a cap of 0, needs a season. So unless a
  season is stretched or the date is false, cutting in the closed period leaves no record and starts no rest.
- **Revoking a license reaches back.** A load that was landed the day before can't be declared. If it's found,
  it's marked `not_licensed` for good, and its harvester is now shown that.
- **One backdated gram closes a section for a season.** On 2027-01-06, 0.001 kg dated 2026-12-31, the last day
  of the old season, was accepted. The next load got `resting`.
- **A load can count twice,** with no warning, if it's found with no harvester and then declared, if a
  correction moves a found load onto its declaration's date, or if it's retried once its key is a day old.
  For that last one, the key was aged in the database.
- **Any water fraction under 1 is believed.** 10,000 tonnes wet at 0.9999 was accepted, and charged 1 tonne.
- **A quota's wrong group of sections is stuck after one landing,** even once that's voided.
- **A correction to a found load shows the harvester its inspector and reason,** which the finding hides.
- **An unlicensed harvester isn't told all that's held against them.** They saw `not_licensed` alone, where
  the inspector also saw `resting` and `cut_since`. That's the open question in NOTES.md.
- **The admin can correct a landing,** by issuing an inspector's token and using it.
- **A frozen copy holds up the others' writes.** A declaration waited 27 s.

## 2027-01-07, at e02d7a3
One new bug, which is slowness. No wrong balance, lost record, panic or 500 was seen. The code hasn't changed
since the review above, so its two bugs are still open.

### Tried, on real servers and Postgres
- 900 declarations, found loads and corrections with retries on two copies, while their database connections
  were cut 1,727 times. Each was saved once, and the balance added up.
- Upgrading from the first release (1bd7d81) and from 0fcf317, while the old build took declarations. Every
  retry then got the old build's answer.
- Four copies starting at once on an empty database, a kill at nine points in the first start, and a
  `pg_dump` and restore, after which the records, tokens, keys and the rule on balances still held.
- Listing a quota's landings while one was moved in and out of it. No page disagreed with its filter.
- 2,000 sections, 21 seasons, 200 quotas, 46,000 licenses and 600,000 landings, with managers' changes too.
  Apart from the bug, what was timed took 0.04 s at most. Also 12,000 declarations in a row from empty.
- Shores behind UTC, bad zone names, odd and reused keys, repeated fields and filters, and forged `after`s.

### Bug
1. **Deleting an unused quota can stop every declaration for up to 30 s, and a large one can't be deleted.**
   - Input: a database with 600,000 landings in earlier seasons, which were loaded by SQL and then analyzed. A
     manager makes a quota of 200 sections for next season, and sends `DELETE /quotas/:id` before it has any
     landing. A harvester declares a load for this season meanwhile.
   - Right answer: 204 at once, as making it took 0.02 s, and the declaration in its usual 0.04 s. NOTES.md
     says that a quota can be deleted and made again until its first landing, and that's the only way to mend
     its sections.
   - What it did: the delete took 21 s, and so did the declaration. With 20 sections both took 2 s. With 300
     or 1,000, the delete got 503 after 30 s. The quota of 1,000 was still there, and two more tries failed too.
   - During one of those, 13 of 21 declarations got 503, including the one sent to a second copy. On the
     first, `GET /landings` and a token's revocation each waited 29 s, while `/healthz` answered 200.
   - It grows with both numbers: with 60,000 landings, 200 sections took 2 s.

### Known gaps, for the owner to decide
These are besides the ten above, and each was tried.
- **A correction can reveal a breach that's then recorded nowhere.** A declaration was corrected to a section
  that was resting, and that its harvester had no license for. Its `finding` stayed null. A clean found load
  was corrected to that section and past the cap. The correction had `overdraws`, but the harvester still saw
  `breaches: []`, which README.md says means that nothing was wrong.
- **A load that's found in the wrong name stays in that name.** Once it's voided, as NOTES.md advises, that
  harvester still lists it, with its figures and `not_licensed`.
- **Cuts from before the first season can't be added once it has a landing.** With 2027 as season 1, a season
  for 2026 was refused, and so was a found load of 2026. The section that should have rested took a load. So
  a new installation has to enter its past seasons first, and README.md doesn't say so.
- **A retry doesn't always get the first answer,** though README.md says so. A refusal isn't remembered, so a
  load that got `over_quota` was charged on its retry, once the cap was raised. A saved load's retry got 429
  once the hour's 1,000 were spent, and retries count towards those. Nothing was saved twice.
- **An unknown filter is ignored.** `GET /landings?season_id=1` listed a landing of season 3, with no warning,
  though `/quotas` takes that filter.
- **Sections' names can look the same.** `S0`, `s0` and `S0 ` were three sections, and two spellings of `é`
  were two more. Each has its own rests, and no section can be deleted.
