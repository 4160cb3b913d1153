# Notes

## Open questions
- **How long is the reply period?** SPEC.md doesn't say. It's 14 days, and nobody can shorten it.
- **Does new wording restart the reply period?** SPEC.md only says that changed evidence does. Here a
  new title or summary does too, since otherwise a vendor could be accused in public of something
  that they had no time to answer. The price is that mending a typo takes another 14 days.

## What must always hold
1. No database is accused wrongly. Every published finding has evidence that passes the checker on
   its own, and evidence passes only if no serial order could explain it.
2. A transaction with an unknown outcome is never assumed to have failed.
3. Until a finding is published, only the tester and, once its preview opens, its own vendor can
   see it.
4. A vendor gets the whole reply period for exactly what's published. Changed evidence restarts it.
5. A finding is published with its evidence and every reply, and none of them changes afterward.
6. No finding stands on an invalidated run. It can't be published, and if it already was, it's
   shown as retracted.
