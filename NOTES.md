# Notes

## What must always hold
1. No database is accused wrongly. Evidence passes at a level only if no database that keeps that
   level could have given those results. A transaction with an unknown outcome is never assumed to have
   failed, or shown as failed.
2. Every finding's evidence passes on its own at the level that's shown with it, and is a true excerpt
   of its run's log. No finding rests on a lead.
3. A run's examples and `anomaly_count` have only what its level forbids. It never has the same evidence
   twice, unless it's from older data.
4. Milder anomalies don't hide worse ones. For the run's level and each weaker one, if the log holds
   evidence of a kind that's forbidden there, so do the examples, as far as the search's limited work
   allows. Leaving out a repeat never costs a kind its only example. The order of appends that no other
   transaction read is never guessed.
5. Only the tester changes a run, and only by renaming or invalidating it. Its log, which downloads byte
   for byte, and its SHA-256, upload time, level, counts, examples and leads never change.
6. Until a finding is published, only the tester and, once its preview opens, its own vendor can
   see it. Nobody but the tester sees a whole log or a lead.
7. A vendor gets the whole reply period for exactly what's published, so any change to its evidence,
   level, wording or database's name restarts it. Their list has each of their previews, and the dates
   that are shown are the true ones.
8. A vendor can always answer the revision that would be published, twice, however full others have
   made the store. README.md lists what can still stop a reply.
9. A finding is published with its evidence and every reply that was taken, and none of them changes
   afterward, even by a rename. A reply is shown with the revision that it answered, and new content
   always gets a new number.
10. Replies alone can't make a report unreadable, for a finding of up to 200 revisions.
11. No finding stands on an invalidated log. When the tester invalidates a run, every publication from
    the same log, and from no other, is shown as retracted at once, whatever its level. Nothing more is
    published from that log.

## Other rules that a user would notice
- There's one tester: whoever `TESTER_NAME` last named. An earlier one is shut out until she's named
  again, and then has her old password. The server won't start if that name is a vendor's, or if its
  account can't be made.
- A vendor is an account, which anyone can make, and its name is published. Nothing verifies that
  name, so a finding names its vendor by id.
- A finding needs a vendor's account, and a vendor's password can't be reset.
- A finding's vendor can't be changed, and once its preview opens it can't be withdrawn or deleted.
  The tester can leave it unpublished.
- A finding's id shows when it was drafted, and `revision` counts the changes to its draft too, including
  each new name that its run is given.
- Nothing is published automatically, and nobody is notified of a preview or a change. The tester
  tells the vendor.
- Replies are taken until publication, even after the 14 days. Those to earlier revisions are
  published too, with their revision's number. The earlier revisions themselves aren't published or
  kept, since they may say things that the tester has taken back.
- A reply, a summary or a reason has up to 20,000 characters, a title or a database's name up to 200,
  and a list's name or a transaction's id up to 200 bytes.
- A retracted finding stays public, with its evidence, its replies and the reason. An unpublished one
  on an invalidated run can go on with evidence from another run.
- Older data may have a valid run beside an invalidated one of the same log. It can be cited and
  published until the tester invalidates it, by its own id or that of another valid run of the log.
  The earlier invalidation keeps its reason and time.
- An invalidation saves its reason with each run of the log, and one change may write 64 MiB. So with
  hundreds of uploads of one log, the longest reasons may be refused. A shorter one then works.
- To publish under a corrected name what's already published, the tester drafts another finding.
- A rename saves each of the run's drafts and previews again, within the same 64 MiB. So it gets 413, and
  changes nothing, if the run has over about 800 of them with the longest summaries.
- A run gets up to 10 examples of each kind: cycles from the shortest up, and then aborted reads. A
  cycle of over 100 steps isn't one. Evidence is only a repeat if its JSON is the same, so one cycle
  that's told from two starting points is two examples.
- `anomaly_count` counts aborted reads, cycles that one list shows by itself, and groups of transactions
  that all have to precede each other, including those that got no example. A group counts once, if it
  holds a cycle that the level forbids. It may give several examples, so there can be more examples
  than the count.
- A lead's group includes the transactions that are only tied in by cycles that the level allows. A group
  isn't a lead if any forbidden cycle was found wholly inside it, even one that's counted apart because one
  list shows it.
- Below `serializable`, a read's own appends are set aside before it's compared with other reads. So
  where reads disagree, a weaker level may count them differently, and even get a higher count.
- An aborted read is evidence, as a cycle is. A value that a committed read has and nothing appended
  isn't, since evidence has to pass on its own. It's counted in `stray_value_count`, and may be a lead.
- No level judges the order of a log, or of each client's transactions.
- A query parameter with no name, as in `/check?=snapshot`, gets a 400 that has no `field`.
- `POST /check` takes up to 2 MiB, and its answer is 200 whether or not the evidence passes.
