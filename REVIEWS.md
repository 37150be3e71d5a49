# Reviews

## 2027-01-07, at ae8d2ea

**No bug was found.** These were tried on the built program, with Postgres:
- Corrections with odd numbers, towns and fields, a metre either side of both distances across the
  date line, and just after a term's end. Town searches in several scripts.
- Other people's tokens, and an `Idempotency-Key` that's repeated, shared or used for another request.
- Malformed and 5 MB tables, and a download with awkward callsigns, towns and coordinates loaded back.
- About 17,000 mixed requests from 12 callers on two copies, one of which was killed three times. No
  two repeaters in the download were too close, and paging lost and repeated nothing. The limit of
  100 applications held under a race, and one applicant's flood of renewals stopped no approval.
- Bands of up to 48,000 assignments, where a decision took 0.3 s, or 8 s if all had just expired.
- A mail relay that refuses, defers or stalls on some addresses. The others' codes still arrived.

### For the owner to decide
Each of these was seen, and follows from what README.md or NOTES.md says. The worst are first.

1. **A refused correction leaves a site on record that's known to be wrong** (NOTES.md's open
   question). W1BB is active on 2m channel 1 at 41.9, -72. W1AA is too, typed as 41, 72. Correcting
   W1AA to -72 gets 409 `blocked`. A third repeater at 40.7, -72 is then approved on channel 1, 33 km
   from where W1AA really is, with no warning. The same traps a mistyped correction: once someone
   else is approved near the true site, it can't be put back. Should a refused site be recorded?
2. **A correction into a neighbour's range gets a plain 200.** Only `GET /neighbours` or the channel
   survey shows the conflict, and the holder can go on renewing. Should the reply say so?
3. **A neighbour's table can load and protect nobody.** One with outputs in hertz (146610000) gets
   200 and blocks nothing. One that's cut short after its header gets 200 and replaces the old table,
   with `repeaters` as 0 the only sign. Should either be refused?
4. **Inputs aren't compared.** With a neighbour transmitting on 146010, channel 1, which listens
   there, is approved at the very same site, and `conflicts` is empty.
5. **Pending assignments can get someone rejected for good.** On 10m, two proposals blocked Ann, and
   both were withdrawn after her rejection. She has to apply again, at the back of the queue. Her
   rejection also gives their callsigns and channels, which were never published.
6. **A term ends with no reminder and no grace.** A renewal a moment late gets 409, and no
   coordinator can restore the assignment.
7. **Callers at one IP address share 600 tries an hour at confirming.** After that many wrong codes,
   the rest got 429. Behind a proxy without `STET_BEHIND_PROXY`, that would shut out everyone.
8. **A rejection with 400,000 blockers gets 500,** and the application stays queued. One with 200,000
   took 1 s. No real region comes near either.
