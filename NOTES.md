# Notes

## Open questions
- **How far back does a gap reach?** A lost message may have canceled a trade of any age, so strictly
  every earlier bar is in doubt, and marking them all would make the mark useless. Only the feeds'
  owner knows how late their messages can be, so `--look-back` has to be given and has no default. If
  a lost message reached back further than that, its bar is wrong and isn't marked.
- **What are the formats?** SPEC.md gives none, so the feeds' messages, the table of kinds and the
  charts' requests are all this program's own. It takes the feeds' numbers to start at 1 and never
  start again, not even on a new day.
- **When does a day begin?** SPEC.md names no exchange or hours, so days begin at midnight UTC.

## Rules that must always hold
1. A trade counts once, however often and in whatever order the feeds deliver it.
2. Canceling a trade leaves the bars exactly as if it had never happened, even if the cancellation
   arrives first. A corrected or late trade leaves them as if it had been right and on time.
3. A trade of a kind that affects only volume never moves a price.
4. A longer bar always agrees with the shorter ones inside it.
5. A bar is marked incomplete for as long as a message that may belong in it is missing from both
   feeds.
6. A chart that asks what has changed since its last visit misses no change.
7. What a chart has been shown isn't lost in a crash.
