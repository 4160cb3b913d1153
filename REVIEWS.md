# Reviews

## 2027-01-09, at 3d2e4b5
**No bug was found.** The gaps below are for the owner to decide.

### What was tried
All of it was against the built server.
- 26,000 random logs of 2 to 40 transactions, from correct, sloppy and garbled databases, at each level,
  against a separate model of evidence and kinds. No level's evidence was missed, and none was wrong.
- Logs near 32 MiB, in about 20 shapes. Most took under 2 s, and the hardest 16 s.
- Odd JSON, numbers, names, ids and cursors, and the largest evidence for `/check`.
- A stranger, another vendor and a replaced tester, one idempotency key sent four times at once, and 60
  races of a publication with a rename and a reply.
- Data from the first release, built with its clock set back so that its previews could be published.
  Then renaming and retracting those, and paging through 231 with the longest reason.
- Kills during large uploads, which lost nothing that was acknowledged, and a journal cut in half, with
  which the server refuses to start.
- A report of 200 filled revisions (60 MB), with up to 100 readers at once.

### For the owner to decide
Each of these was seen, and none breaks SPEC.md, README.md or NOTES.md. The worst come first.

1. **Should a publication that names the wrong database be corrected?** Publish a finding on `AcmeBD 1.0`,
   and rename its run to `AcmeDB 1.1`. That gets 200, and the public still sees `published` on `AcmeBD 1.0`,
   with no sign of a correction. The ticket says that findings take the new name. The only way to retract
   it is to invalidate the log, which also bars a corrected finding. This is the open question in NOTES.md.
2. **Should identical examples take up a kind's 10 places?** F fails after appending 1 to x, and P reads x as
   `[1]` ten times. G fails after appending 1 to y, and Q reads y as `[1]`. All 10 examples are the same
   evidence about P, and Q's can't be cited. Many of the random logs got some example twice.
3. **Should a run say when its search gave up?** The log from the script below (9 MB) has a cycle of five
   steps, which is found when those five transactions are uploaded alone. The whole log gets
   `anomaly_count` 1 and no example, at every level, just as if all its cycles had over 100 steps. That
   happened with 4 of 40 seeds, and with none of the large logs from simulated databases.
4. **Should a misspelled parameter be refused?** `POST /runs?isolaton=snapshot`, or `?Isolation=` or `?level=`,
   gets 201 and is judged as `serializable`. So a write skew that the database may allow becomes evidence,
   and `/check?isolaton=snapshot` passes it. The run does show its level.
5. **Should a run that can't be explained look clean?** A reads x as empty and appends to y and z, and B reads
   y as empty and appends to x and z. That breaks `snapshot`, and gets `anomaly_count` 0 there, since nothing
   read z. A read of a value that nothing appended gets 0 too, with a `stray_value_count` of 1.
6. **Should an invalidation reach further?** An invalidated log with a newline added is taken as a new one.
   And in older data, a finding was published from a valid run whose log another run had been invalidated for.
7. **Should a preview for the wrong account be recoverable?** A stranger can join as `аcme`, with a Cyrillic `а`,
   beside `acme`. If the tester is given that id, she can't change the vendor or withdraw the preview.
8. **Are these limits acceptable?** With 900 of the longest drafts on a run, a rename gets 413. With 900
   uploads of a log, so does an invalidation with the longest reason. With `STET_MEMORY=250M`, which is over
   four times a 60 MB report, one reader gets it, but the second of two at once gets 507.

```python
import json, random
r, w = random.Random(2), 300  # a ring of 120 layers, each of which reads the previous one
def saw(t): return {"type": "read", "list": str(t), "values": [1]}
log = [{"id": str(t), "outcome": "committed", "operations":
        [saw((t // w - 1) % 120 * w + i) for i in [t % w] + r.sample(range(w), 2)]
        + [{"type": "append", "list": str(t), "value": 1}]} for t in range(120 * w)]
log[0]["operations"].insert(0, saw(4 * w))  # closes the cycle 0, 300, 600, 900, 1200
r.shuffle(log)
print(json.dumps({"database": "D", "transactions": log}))
```
