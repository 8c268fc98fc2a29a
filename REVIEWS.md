# Reviews

## 2027-01-08, after the closing auction (090ed0a)

**No bug was found.** All of this was tried on the built server:
- 200 random feeds against a model written for this review. They had late, repeated and conflicting
  messages, chains of corrections, trades at the edges of rows and allowances, and restarts and kills with
  new calendars, allowances, kinds and reaches. BARS and CHANGES agreed at every length, with and without
  HOURS.
- Odd prices, times, cursors, options and CSV files, a leap second, and a second server on the same data
  or ports.
- Data that was cut short, damaged, restored or reached through a link, and data from two earlier builds,
  with a stop and a kill while 600,000 closing trades were being copied. A journal that was cut in half after
  a kill opened without its later trades. The server logged that, and refused the later cursor.
- A hundred charts at once during live feeds, and a shutdown with 370,000 messages waiting. None was lost.
- Five years of bars with a gap in every open minute (0.3 s), 500,000 conflicts, and 40,000 cancellations
  in a day of 500,000 trades.

Two unlikely inputs were slow. A new `--look-back` over 509,000 open gaps delayed the start by 56 s.
Filling a week's gap of 200,000 messages in random order took 82 s, against 3 s in reverse order.

### For the owner to decide

README.md or NOTES.md already allows each of these, but each could mislead a chart. The worst is first.
Times are on 2027-01-08, with `--look-back 1m`, and a trade is dated when it's sent unless it says
otherwise.

1. **A canceled trade can show as `ok`, though every message is within the look-back.** Send 1, a trade
   at 14:30:10; 3, a heartbeat at 14:30:21; 4, `CORRECT 2` to a price of 12 at 14:31:05; and 5, `CANCEL 1`
   at 14:31:30. Message 2, a `CORRECT 1` from 14:30:20, is lost. The 14:31 bar is `12 12 12 12 100 1 ok`.
   With message 2 there's no such bar. NOTES.md excuses this, but its rule 5 doesn't. Should a trade that
   hangs on a missing number mark its own bar?
2. **Two strays in a row spoil every later bar, and nothing undoes it.** After message 1, send heartbeats
   900000000 and 900000001, and then go on from 2. Each bar from then on is incomplete, and `as_of` stands
   still. A single number that's up to 10,000 too high does the same until the feeds catch up. Should an
   operator be able to withdraw a number?
3. **A wrong message that comes first keeps its `ok`.** Send 2 as a trade at 999 at 14:31, and then the
   real 2 at 15:30. The bars around 15:30 are marked, but 14:31 is `999 999 999 999 100 1 ok`. Should a
   conflict mark both messages' bars?
4. **During a recount, bars that are about to change say `ok`.** After `regular` was changed to `volume`,
   a day of 460,000 trades kept its old prices for 3 s. After an upgrade from 24d1a87, the first reply
   still counted a corrected trade twice. Only STATUS tells. Should those bars be marked?
5. **A replay that has a new `sent` unmarks what's still missing.** With 1 at 14:30 and 5 at 14:50, send
   2 again, dated 14:31 but with a `sent` of 15:00. Messages 3 and 4 are still missing, but nothing before
   14:49 is marked. README.md forbids such a replay. Does the real one keep `sent`?
6. **A lost cancellation can leave its trade `ok`.** That lasts until the next message if it's the newest,
   even in a bar that ended before `as_of`. It's for good if it was sent after the look-back, so that
   setting has to cover the exchange's latest cancellations.
7. **A cancellation that names a correction of a higher number does nothing.** Send 1, a trade; 2,
   `CORRECT 3`; 3, `CORRECT 1`; and 4, `CANCEL 2`. The trade stays, and says `ok`. A correction that names
   a heartbeat also makes a trade that says `ok`. Should such messages mark their bars?
