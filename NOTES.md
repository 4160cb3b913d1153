# Notes

## What must always hold
1. No database is accused wrongly. Evidence passes at a level only if no database that keeps that
   level could have given those results. A transaction with an unknown outcome is never assumed to have
   failed, or shown as failed.
2. Every finding's evidence passes on its own at the level that's shown with it, and is a true excerpt
   of its run's log. No finding rests on a lead.
3. A run's examples and `anomaly_count` have only what its level forbids. It never has the same evidence
   twice, unless it's from older data.
4. Milder anomalies don't hide worse ones. For the run's level and each weaker one, if the log holds
   evidence of a kind that's forbidden there, so do the examples, as far as the search's limited work
   allows. Leaving out a repeat never costs a kind its only example. The order of appends that no other
   transaction read is never guessed.
5. Only the tester changes a run, and only by renaming or invalidating it. Its log, which downloads byte
   for byte, and its SHA-256, upload time, level, counts, examples and leads never change.
6. Until a finding is published, only the tester and, once its preview opens, its own vendor can
   see it. Nobody but the tester sees a whole log or a lead.
7. A vendor gets the whole reply period for exactly what's published, so any change to its evidence,
   level, wording or database's name restarts it. Their list has each of their previews, and the dates
   that are shown are the true ones.
8. A vendor can always answer the revision that would be published, twice, however full others have
   made the store. README.md lists what can still stop a reply.
9. A finding is published with its evidence and every reply that was taken, and none of them changes
   afterward, even by a rename. A reply is shown with the revision that it answered, and new content
   always gets a new number.
10. Replies alone can't make a report unreadable, for a finding of up to 200 revisions.
11. No finding stands on an invalidated log. When the tester invalidates a run, every publication from
    the same log, and from no other, is shown as retracted at once, whatever its level. Nothing more is
    published from that log.

## Other rules that a user would notice
### Accounts
- There's one tester: whoever `TESTER_NAME` last named. An earlier one is shut out until she's named
  again, and then has her old password. The server won't start if that name is a vendor's, or if its
  account can't be made.
- A vendor is an account, which anyone can make, and its name is published. Nothing verifies that
  name, so a finding names its vendor by id. A vendor's password can't be reset.

### Runs
- A log that differs in any byte is another log. Its level isn't part of it.
- No level judges the order of a log, or of each client's transactions.
- Examples are cycles from the shortest up, and then aborted reads. A repeat is counted, but takes no
  place. It's only a repeat if its JSON is the same, so one cycle from two starting points is two examples.
- `anomaly_count` counts aborted reads, cycles that one list shows by itself, and groups that hold a
  forbidden cycle. A group counts once, though it may give several examples, or none. Stray values are
  counted apart, in `stray_value_count`.
- Below `serializable`, a read's own appends are set aside before it's compared with other reads. So
  where reads disagree, a weaker level may count them differently, and even get a higher count.
- Leads are the 10 groups that begin earliest in the log, and then the first 10 reads that have a stray
  value, each with its first. A group includes the transactions that only allowed cycles tie in. It isn't
  a lead if any forbidden cycle was found wholly inside it, even one that's counted apart or gave no
  example.
- A run from before there were levels is `serializable`, and one from before leads has no `leads` field.
- Only a valid run can be renamed. That changes no other run, and the name that it has changes nothing.
- Invalidating gives each valid run of the log the same reason and time. Older data may have a valid run
  beside an invalidated one of the same log, and it can be used until the tester invalidates it too.
- `POST /runs` and `/check` give 400 to an unknown level or any other query parameter, with its name, if
  it has one, as `field`.
- `/check` answers 200 whether or not the evidence passes. If it's sound but the level allows its kind,
  its `flaw` is `allowed_kind`.

### Findings
- A finding's vendor can't be changed, and once its preview opens it can't be withdrawn or deleted.
  The tester can leave it unpublished.
- A finding's id shows when it was drafted, and `revision` counts the changes to its draft too. Citing
  another run or example is a change, even if the evidence is the same.
- Nothing is published automatically, and nobody is notified of a preview or a change.
- Replies are taken until publication, even after the 14 days. Those to earlier revisions are published
  too. The earlier revisions themselves aren't kept, since they may say what the tester has taken back.
- A retracted finding stays public, with its evidence, its replies and the reason. An unpublished one
  on an invalidated run can go on with evidence from another run.

### Limits
- A reply, a summary or a reason has up to 20,000 characters, and a title or a database's name up to 200.
  None may be blank. A list's name or a transaction's id has 1 to 200 bytes. Evidence for `/check` has up
  to 2 MiB and 100 steps.
- One change may write 64 MiB, or it gets 413 and changes nothing. So a rename is refused if the run has
  over about 800 drafts and previews with the longest summaries, and the longest reasons may be refused
  for a log that has hundreds of runs.
- Revisions have no limit, so many hundreds of filled ones could make a report too large to send. A
  request for one may use 4 GiB, since older data may have 50 replies to every revision.
- From 76% of the memory limit, the tester can't upload, draft, revise, preview or rename, and only she
  and the vendors who have been shown a finding can log in. Very many invalidations or vendors' logins
  can still take it past 77%.
