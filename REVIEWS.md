# Reviews

## 2027-01-09, at 3d2e4b5
**No bug was found.** The gaps below are for the owner to decide.

### What was tried
All of it was against the built server.
- 26,000 random logs of 2 to 40 transactions, from correct, sloppy and garbled databases, at each level,
  against a separate model of evidence and kinds. No level's evidence was missed, and none was wrong.
- Logs near 32 MiB, in about 20 shapes. Most took under 2 s, and the hardest 16 s.
- Odd JSON, numbers, names, ids and cursors, and the largest evidence for `/check`.
- A stranger, another vendor and a replaced tester, one idempotency key sent four times at once, and 60
  races of a publication with a rename and a reply.
- Data from the first release, built with its clock set back so that its previews could be published.
  Then renaming and retracting those, and paging through 231 with the longest reason.
- Kills during large uploads, which lost nothing that was acknowledged, and a journal cut in half, with
  which the server refuses to start.
- A report of 200 filled revisions (60 MB), with up to 100 readers at once.

### For the owner to decide
Each of these was seen, and none breaks SPEC.md, README.md or NOTES.md. The worst come first.

1. **Should a publication that names the wrong database be corrected?** Publish a finding on `AcmeBD 1.0`,
   and rename its run to `AcmeDB 1.1`. That gets 200, and the public still sees `published` on `AcmeBD 1.0`,
   with no sign of a correction. The ticket says that findings take the new name. The only way to retract
   it is to invalidate the log, which also bars a corrected finding. This is the open question in NOTES.md.
2. **Should identical examples take up a kind's 10 places?** F fails after appending 1 to x, and P reads x as
   `[1]` ten times. G fails after appending 1 to y, and Q reads y as `[1]`. All 10 examples are the same
   evidence about P, and Q's can't be cited. Many of the random logs got some example twice.
3. **Should a run say when its search gave up?** The log from the script below (9 MB) has a cycle of five
   steps, which is found when those five transactions are uploaded alone. The whole log gets
   `anomaly_count` 1 and no example, at every level, just as if all its cycles had over 100 steps. That
   happened with 4 of 40 seeds, and with none of the large logs from simulated databases.
4. **Should a misspelled parameter be refused?** `POST /runs?isolaton=snapshot`, or `?Isolation=` or `?level=`,
   gets 201 and is judged as `serializable`. So a write skew that the database may allow becomes evidence,
   and `/check?isolaton=snapshot` passes it. The run does show its level.
5. **Should a run that can't be explained look clean?** A reads x as empty and appends to y and z, and B reads
   y as empty and appends to x and z. That breaks `snapshot`, and gets `anomaly_count` 0 there, since nothing
   read z. A read of a value that nothing appended gets 0 too, with a `stray_value_count` of 1.
6. **Should an invalidation reach further?** An invalidated log with a newline added is taken as a new one.
   And in older data, a finding was published from a valid run whose log another run had been invalidated for.
7. **Should a preview for the wrong account be recoverable?** A stranger can join as `аcme`, with a Cyrillic `а`,
   beside `acme`. If the tester is given that id, she can't change the vendor or withdraw the preview.
8. **Are these limits acceptable?** With 900 of the longest drafts on a run, a rename gets 413. With 900
   uploads of a log, so does an invalidation with the longest reason. With `STET_MEMORY=250M`, which is over
   four times a 60 MB report, one reader gets it, but the second of two at once gets 507.

```python
import json, random
r, w = random.Random(2), 300  # a ring of 120 layers, each of which reads the previous one
def saw(t): return {"type": "read", "list": str(t), "values": [1]}
log = [{"id": str(t), "outcome": "committed", "operations":
        [saw((t // w - 1) % 120 * w + i) for i in [t % w] + r.sample(range(w), 2)]
        + [{"type": "append", "list": str(t), "value": 1}]} for t in range(120 * w)]
log[0]["operations"].insert(0, saw(4 * w))  # closes the cycle 0, 300, 600, 900, 1200
r.shuffle(log)
print(json.dumps({"database": "D", "transactions": log}))
```

## 2027-01-09, at cc58473
**One small bug was found:** a late retry is done twice. This review looked where the last one didn't.

### What was tried
All of it was against the built server. To pass days, that process alone was given a shifted clock.
- Retries over time and across callers, the end of the 14 days, and a clock that's set back or forward.
- A full disk (as injected write errors) and full memory. Writes were refused, and worked again without a
  restart once the disk had room.
- Each data file removed, and the journal's end and each table cut short or changed by one bit. The server
  refused to start, gave 500 for the damaged log alone, or lost nothing. The exception is a last write
  that's cut after a kill, which is dropped with a line in the log. Also a linked folder, and a second server.
- Up to 32 of the largest uploads at once, under five memory limits, and then a kill. Each one that was
  acknowledged downloaded byte for byte, and a vendor's reads took at most 0.3 s meanwhile.
- 20 serial logs of 135,000 transactions with one stale read planted, each in time order, by client and
  shuffled, against a separate search. At `serializable`, each that had a cycle of up to 100 steps got an example.
- Cycles of 99, 100 and 101 steps, 47 MB of examples, and renaming 600 drafts with the largest evidence.
- A tester named by an email address or in another case, starts with bad settings, content types, and
  values or names that might be read as equal when they aren't.

### The bug
1. **A write that repeats an `Idempotency-Key` after a day is done twice.** As a preview's vendor, send
   `POST /findings/:id/replies` with `Idempotency-Key: k` and `{"revision": 1, "text": "once"}`. Send the
   same request 25 hours later.
   - There should be one reply. README.md says that such a write "isn't done twice", and gives no time limit.
   - It got 201 and made a second reply, and both were published, for good. After 23 hours there was still one.
   - A repeated upload or draft made a second one too. A repeated rename undid a later rename, and gave
     the run's preview a new revision.

   It's minor, since few clients retry that late, and the owner may be content with a day if README.md says so.

### For the owner to decide
Each of these was seen, and README.md or NOTES.md allows for it. The worst come first.

1. **Should the 14 days run while replies are refused?** With `STET_MEMORY=250M`, open a preview and then fill
   the store, which took about 8,100 of the longest drafts. The vendor's short reply got 507 on days 1 and 13,
   but publishing got 200 after day 14. Rule 8 in NOTES.md says that a vendor can always answer, while
   README.md says that any request may lack memory.
2. **Should a wrong clock be able to skip the reply period?** Open a preview while the clock is 15 days slow,
   and then correct it. Publishing gets 200 at once, and the publication's dates say that the vendor had
   their 14 days.
3. **Should a very stale read give evidence?** In a serial log with 10 lists in use at a time, one read is
   60,000 transactions out of date. Its shortest cycle has 296 steps, so the run gets `anomaly_count` 1 and
   nothing to cite. At 20,000 there's an example at `serializable` (99 steps), and none at `snapshot` (102).
   So a staler read is harder to report, and the run doesn't say which transaction to look at.
4. **Should the tester be able to see which account a draft is for?** She names it by id, but her report shows
   only the account's name. So she can't compare ids before opening a preview, which can't be undone.
5. **Should a vendor's open previews come first?** Their list is in order of drafting. A preview that had just
   opened on an old draft wasn't on the first page, which had 50 publications, and nobody is notified.
6. **Should a reason be correctable?** Invalidating again with a mended `reason` gets 409, so a mistake in one,
   or something private, stays on every retraction from that log.
7. **Should README.md say how much memory an upload needs?** With `STET_MEMORY=256M` an ordinary log of 32 MiB
   gets 500. With `1G` so did one of three at once, and with `2G` five of twelve.
