# Notes

## Open questions
None.

## Rules that must always hold
1. A trade counts once, however often and in whatever order the feeds deliver it, and however its
   corrections name it.
2. Canceling a trade, by any of its numbers, leaves the bars exactly as if it had never happened, even
   if the cancellation arrives first. A corrected or late trade leaves them as if it had been right and
   on time.
3. A trade of a kind that affects only volume never moves a price.
4. Bars add up. A longer bar agrees with the shorter ones inside it, and is incomplete whenever one of
   them is, with HOURS or without. An HOURS bar is exactly the total of the plain 1m bars in its trading
   hours, mark included, and of the closing trades in any allowance that follows its open minutes. So a
   closing trade that's dated in trading hours or in the allowance counts in exactly one HOURS bar of each
   length, and no other trade outside hours counts in any.
5. A bar never says `ok` while a message that may belong in it is missing from both feeds, or was
   dropped for having another's number. So filling a gap never changes a bar that said `ok`, if every
   message was sent in order, is within the look-back and look-ahead, names only earlier messages, and
   has no conflict.
6. A chart that asks what has changed since its last visit misses no change, whether of a bar or a mark,
   or else is told that its cursor is stale. That holds with HOURS too, even across a new calendar or a
   new `--closing-auction`.
7. What a chart has been shown isn't lost in a crash.
8. Busy charts never make the server lose a message, with 200 of them asking nonstop at 5,000 trades a
   second, or 3,000 asking once a second at 10,000.

## Other rules
- Trades at the same instant go in the order of their originals' numbers.
- A trade in a leap second, at 23:59:60 UTC on June 30 or December 31, counts in the next day. On any
  other day that time can't be read, so the line is bad.
- A message that skips a number is held for 250 ms, for the other feed to fill the hole. After that
  it's a gap, even if the other feed is only slow.
- If the first message to arrive isn't number 1, every bar up to `--look-ahead` after it is incomplete.
- If a message with a later `sent` fills the last hole in one part of a gap, the next part keeps its marks,
  and marks the time between them too. A replay with its first `sent` can still narrow that part.
- A lost trade's number is still a gap after its cancellation or correction has arrived.
- A correction counts as a trade even if its original never arrives.
- A correction that names a higher number corrects the trade that this number leads to. Its own number
  isn't followed back, so a cancellation that names it has no effect on that trade.
- If one message ends the doubt of over 1,000 trades, their marks come off in steps, at thousands a second.
- A message that's outside `--look-back` or `--look-ahead` is logged whether it arrives before or after its
  trade. A cancellation or a correction is compared with the nearest earlier message that's known to be
  about its trade. So while a correction between them is missing, it may be logged though it's within reach.
  One that arrives early may go unlogged if it was saved before format 5, or if it's only out of reach of a
  backdated correction and the trade's messages name it sometimes by its own number and sometimes by a
  correction's.
- GAPS doesn't list conflicts. One that's lost before it's saved leaves no mark.
- A real message that's dropped as a stray shows as a gap once a higher number is accepted. A bad line
  doesn't count as a feed's previous message, and nor does a message from before a restart. So a feed
  that mixes a replay with new messages isn't believed until two new ones come together.
- A bad line is dropped, and the rest of its datagram is kept. A datagram with a zero byte is dropped
  whole.
- New messages are saved before repeats and those that fill a gap, so a replay doesn't delay them.
- CHANGES may list a bar that looks the same, as when it changed and then changed back. With HOURS, it
  may also list one whose minutes have changed though their total hasn't.
- The calendar has just its three columns, in that order. Its blank lines are ignored.
- A row's `day` needn't be near its times. It only says which 1d and 1w periods the row is in.
- A 1d or 1w period lasts from its first open to its last close, so a request that lies wholly in its
  lunch break or in one of its nights still covers it.
- Going back to an earlier calendar or `--closing-auction` doesn't make its cursors good again.
- With HOURS, `ERR stale` comes before `ERR calendar`, and before `ERR range` for too many periods.
- The kind has to be exactly `closing`, in lower case. If the table of kinds lacks it, such a trade in
  the allowance adds only volume and makes its HOURS bars incomplete. No other unknown kind there does.
- Charts' requests begin in the order that they came, so that saving keeps up. A reply that takes more than
  a few milliseconds then waits behind any other slow ones.
- A chart that's silent for five minutes is disconnected.
