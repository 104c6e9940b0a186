# Reviews

## 2027-01-06, at 1172cbf
Two small bugs. No wrong balance, lost record, panic or 500 was seen.

### Tried, on real servers and Postgres
- Edge and malformed weights, dates, ids, text, filters and patches. Every write route as each role and as a
  stranger. Moving a season onto the next, and a shore whose date is ahead of UTC's.
- A retry of every write on a second copy, 40 at once under one key, and one after its token was replaced.
- 300 declarations with retries, while the server was killed twice. Just the 200 that fit were charged.
- 1,500 corrections, moves, voids, found loads, declarations and fallow changes, 30 at a time on two copies.
  Every balance was then the sum of its landings.
- 600,000 landings and 54,000 corrections. The lists, filters and writes that were timed took 0.11 s at most.
- Truncating the landings or the corrections in the database, which it refused.

### Bugs, worst first
1. **A finding tells a harvester of someone else's later cut, while the section is resting.**
   - Input: seasons 1 to 3 are the years 2025 to 2027, each with a quota and 1,000 days to declare. Two sections
     have a fallow period of 1. Ann is licensed for both in 2026 only, and Bo throughout. Bo declares a load
     from each on 2025-06-01, and from the first alone on 2027-01-05. An inspector records a load of Ann's from
     each, dated 2026-12-31, and Ann reads them.
   - Right answer: the same breaches on both. Rule 7 lets her learn that a section is resting, "or else" that
     it's closed by a later cut. Her list of sections and her refusals keep to that, and say `resting` of both.
   - What it did: she got `["resting","cut_since"]` on the first and `["resting"]` on the second. So she learns
     which section was cut in 2027, when she had no license.
   - The ticket and README.md give her the breaches that inspectors see, so the owner may prefer to loosen
     rule 7. NOTES.md's open question covers only loads that are `not_licensed`.
2. **The two token routes ignore `Idempotency-Key`, so a retry can end a working token.**
   - Input: as the admin, `DELETE /accounts/6/token` with a key, issue a new token, and repeat the `DELETE` with
     its key. Or send `POST /accounts/6/token` twice under one key.
   - Right answer: the repeat changes nothing. README.md says that the header makes a write safe to retry, and
     that a retry gets the first answer exactly. Neither it nor NOTES.md names an exception.
   - What it did: the repeated `DELETE` revoked the new token, which then got 401. The repeated `POST` gave
     another token, and the first got 401. A comment in the code intends that for `POST`, but no user is told.

### Known gaps, for the owner to decide
Each follows from README.md or NOTES.md, and was tried. The owner has already accepted some.
- **A load that's cut between two seasons can't be recorded.** A found load of that date gets `no_quota`, and
  so does a correction to that date. NOTES.md's remedy, a quota with a cap of 0, needs a season. So unless a
  season is stretched or the date is false, cutting in the closed period leaves no record and starts no rest.
- **Revoking a license reaches back.** A load that was landed the day before can't be declared. If it's found,
  it's marked `not_licensed` for good, and its harvester is now shown that.
- **One backdated gram closes a section for a season.** On 2027-01-06, 0.001 kg dated 2026-12-31, the last day
  of the old season, was accepted. The next load got `resting`.
- **A load can count twice,** with no warning, if it's found with no harvester and then declared, if a
  correction moves a found load onto its declaration's date, or if it's retried once its key is a day old.
  For that last one, the key was aged in the database.
- **Any water fraction under 1 is believed.** 10,000 tonnes wet at 0.9999 was accepted, and charged 1 tonne.
- **A quota's wrong group of sections is stuck after one landing,** even once that's voided.
- **A correction to a found load shows the harvester its inspector and reason,** which the finding hides.
- **An unlicensed harvester isn't told all that's held against them.** They saw `not_licensed` alone, where
  the inspector also saw `resting` and `cut_since`. That's the open question in NOTES.md.
- **The admin can correct a landing,** by issuing an inspector's token and using it.
- **A frozen copy holds up the others' writes.** A declaration waited 27 s.
