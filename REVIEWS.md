# Reviews

Gaps 1, 2, 3, 9, 10 and 11 below have since been settled. README.md has today's rules.

## 2027-01-07, at ae8d2ea

**No bug was found.** These were tried on the built program, with Postgres:
- Corrections with odd numbers, towns and fields, a metre either side of both distances across the
  date line, and just after a term's end. Town searches in several scripts.
- Other people's tokens, and an `Idempotency-Key` that's repeated, shared or used for another request.
- Malformed and 5 MB tables, and a download with awkward callsigns, towns and coordinates loaded back.
- About 17,000 mixed requests from 12 callers on two copies, one of which was killed three times. No
  two repeaters in the download were too close, and paging lost and repeated nothing. The limit of
  100 applications held under a race, and one applicant's flood of renewals stopped no approval.
- Bands of up to 48,000 assignments, where a decision took 0.3 s, or 8 s if all had just expired.
- A mail relay that refuses, defers or stalls on some addresses. The others' codes still arrived.

### For the owner to decide
Each of these was seen, and follows from what README.md or NOTES.md says. The worst are first.

1. **A refused correction leaves a site on record that's known to be wrong** (NOTES.md's open
   question). W1BB is active on 2m channel 1 at 41.9, -72. W1AA is too, typed as 41, 72. Correcting
   W1AA to -72 gets 409 `blocked`. A third repeater at 40.7, -72 is then approved on channel 1, 33 km
   from where W1AA really is, with no warning. The same traps a mistyped correction: once someone
   else is approved near the true site, it can't be put back. Should a refused site be recorded?
2. **A correction into a neighbour's range gets a plain 200.** Only `GET /neighbours` or the channel
   survey shows the conflict, and the holder can go on renewing. Should the reply say so?
3. **A neighbour's table can load and protect nobody.** One with outputs in hertz (146610000) gets
   200 and blocks nothing. One that's cut short after its header gets 200 and replaces the old table,
   with `repeaters` as 0 the only sign. Should either be refused?
4. **Inputs aren't compared.** With a neighbour transmitting on 146010, channel 1, which listens
   there, is approved at the very same site, and `conflicts` is empty.
5. **Pending assignments can get someone rejected for good.** On 10m, two proposals blocked Ann, and
   both were withdrawn after her rejection. She has to apply again, at the back of the queue. Her
   rejection also gives their callsigns and channels, which were never published.
6. **A term ends with no reminder and no grace.** A renewal a moment late gets 409, and no
   coordinator can restore the assignment.
7. **Callers at one IP address share 600 tries an hour at confirming.** After that many wrong codes,
   the rest got 429. Behind a proxy without `STET_BEHIND_PROXY`, that would shut out everyone.
8. **A rejection with 400,000 blockers gets 500,** and the application stays queued. One with 200,000
   took 1 s. No real region comes near either.

## 2027-01-07, at 6f96b77

**No bug was found.** This looked where the review above didn't, on the built program with Postgres:
- Upgrades from four earlier builds, each with its own saved rejections, tokens, codes and
  idempotency keys, and going back to each. A dump and a restore.
- About 470 database connections cut at random, some at a commit, while 540 applications were made and
  decided under keys. None was lost or doubled, and each ended as its last reply said.
- 200 applicants at once on two copies, then their approvals and renewals. One key sent 50 times at
  once, one code used 10 times at once, loads racing removals, and a copy frozen while it was busy.
- A renewal, a correction and a rival's approval together as a term ended, 200 times. Loads of 20,000
  repeaters during one applicant's flood of renewals, which each succeeded within 5 s.
- Odd email addresses, `COORDINATOR_TOKENS`, query strings and request bodies. Every lowercase letter
  with a stroke or a hook, as a town.
- Tables in UTF-16, gzipped, with semicolons or bare CRs, joined together, or cut off in transit.
  Formulas far down a download, and a download of 320,000 rows, which took 0.8 s.

### For the owner to decide
Each was seen, and the worst are first. The numbers go on from the list above.

9. **A lapsed listing can never be removed or corrected.** Ann's town is `12 Elm Street, Newington`,
   and her assignment lapses. Her withdrawal, a coordinator's and a correction all get 409. The town
   stays in the public directory, and her site in every download. Should it be possible to withdraw it?
10. **An easy slip empties a neighbour's table,** as in 3. Send a table whose last column is `status`
    with `curl -d @file` in place of `--data-binary`. Curl drops the line breaks, so it's all one
    header. It gets 200 with `repeaters` as 0, and replaces the old table.
11. **A pending application that no channel fits can't be rejected.** On 10m, Ann is proposed channel
    1, and a load then blocks all four. Approving or proposing gets 409 `blocked`, and rejecting gets
    409 `already_decided`. A coordinator can only withdraw it, and Ann then reads `withdrawn` with no
    blockers, so she isn't told why.
12. **One of ours in a neighbour's table blocks itself,** as it would in a shared regional list. With
    our own download loaded, pending W1AW is blocked by W1AW at 0.0 km, and proposing with `{}` moves
    it from channel 1 to 3. Every assignment is also in `conflicts`, which hides any real ones.
13. **A forgotten proposal holds its pair for ever.** One dated five years back still blocked an
    approval, while an active assignment would have lapsed after one.
14. **A restored backup brings back a token that was replaced,** even when the copy is marked as
    `stet doc SQL-OPERATIONS.backups` says. The old token got 200, and its replacement 401. So someone
    who confirmed again because theirs had leaked has to do it once more.
15. **Strokes and hooks are ignored only on the commoner Latin letters.** `Талгар` doesn't find Талғар,
    and ɦ and ⱳ don't match h and w. The choice was left to the programmer, but README.md doesn't give
    this limit.
16. **Ids skip when people apply at once.** 200 applications made together had ids up to 482. Nothing
    was lost, but the gaps don't just count the unpublished ones, as NOTES.md says they do.
17. **A download with over 20,000 rows can't be loaded by a neighbour,** even if nearly all have
    lapsed, and lapsed rows are never dropped. It gets 413. No real region comes near that.
