# Notes

## Open questions
- **When does the night end?** The spec doesn't say, and by morning every stop can be reached. A
  vehicle counts if it's boarded by 28:00 (4 a.m.), and a plan can set another time.
- **What is the required transfer time where the feed gives none?** Each plan has to state one. Where
  transfers.txt gives a time, that one is used, even if it's shorter than the plan's.
- **Should a feed that arrives with a broken reference be patched?** It's refused, since the new feed
  would have the same fault.

## Rules that must always hold
1. Service on every other date stays exactly the same.
2. On match night, the new feed runs what the plan says: each delayed trip once, at its new times,
   each extra trip, and all the rest as before. No trip leaves a stop earlier than it used to.
3. Times after midnight stay with the day on which their service began.
4. A stop is listed only if fans can get there, and a connection counts only when the required
   transfer time fits.
5. No reachable stop is left out, and no later departure gets there than the one that's listed.
6. Every reference in the new feed resolves.
7. The original feed is never changed, and the new one is written whole or not at all.
