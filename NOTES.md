# Notes

## Open questions
- **How long is the reply period?** SPEC.md doesn't say. It's 14 days, and nobody can shorten it.
- **Does new wording restart the reply period?** SPEC.md only says that changed evidence does. Here a
  new title or summary does too, since otherwise a vendor could be accused in public of something
  that they had no time to answer. The price is that mending a typo takes another 14 days.
- **Are cycles the only evidence?** SPEC.md names only those. A read of a failed transaction's append
  is accepted too, since no serial order explains it and it makes no cycle.
- **What if a vendor won't make an account?** A finding needs one. The tester can make it and send
  them the password, but could then reply in their name until they change it.

## What must always hold
1. No database is accused wrongly. Every published finding has evidence that passes the checker on
   its own, and evidence passes only if no serial order could explain it. It's a true excerpt of its
   run's log.
2. A transaction with an unknown outcome is never assumed to have failed, or shown as failed.
3. Until a finding is published, only the tester and, once its preview opens, its own vendor can
   see it.
4. A vendor gets the whole reply period for exactly what's published. Changed evidence restarts it.
   Their list has each of their previews, and the dates that are shown are the true ones.
5. A finding is published with its evidence and every reply, and none of them changes afterward.
   A reply is shown with the revision that it answered, and new content always gets a new number.
6. No finding stands on an invalidated run. It can't be published, and if it already was, it's
   shown as retracted.

## Other rules that a user would notice
- There's one tester: whoever `TESTER_NAME` last named. An earlier one is shut out until she's named
  again, and then has her old password. The server won't start if that name is a vendor's, or if its
  account can't be made.
- A vendor is an account, which anyone can make, and its name is published. Nothing verifies that
  name, so a finding names its vendor by id.
- A finding's vendor can't be changed, and once its preview opens it can't be deleted. The tester can
  leave it unpublished.
- A finding's id shows when it was drafted, and `revision` counts the changes to its draft too.
- Nothing is published automatically, and nobody is notified of a preview or a change. The tester
  tells the vendor.
- Replies are taken until publication, even after the 14 days. Those to earlier revisions are
  published too, with their revision's number, but the earlier wording and evidence aren't kept.
- A revision takes up to 50 replies. A reply, a summary or a reason has up to 20,000 characters, a
  title or a database's name up to 200, and a list's name or a transaction's id up to 200 bytes.
- A whole log is never shown to a vendor or the public, who get its SHA-256 and the excerpt.
- A retracted finding stays public, with its evidence, its replies and the reason. An unpublished one
  on an invalidated run can go on with evidence from another run.
- Each upload is a run of its own, so a log that was uploaded twice has to be invalidated twice.
- A run gets up to 30 examples: 10 cycles that one list shows by itself, 10 from groups of transactions
  that all have to precede each other, and 10 aborted reads. A cycle of over 100 steps isn't one.
  `anomaly_count` also counts those that were left out, and counts such a group once.
- A value that a committed read has and nothing appended is counted in `stray_value_count`. It isn't
  evidence, since no excerpt could show that nothing appended it.
- Only serializability is judged. The order of a log and of each client's transactions isn't.
- `POST /check` takes up to 2 MiB, and its answer is 200 whether or not the evidence passes.
