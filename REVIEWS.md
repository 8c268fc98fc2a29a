# Reviews

## 2027-01-08, after the closing auction (090ed0a)

**No bug was found.** All of this was tried on the built server:
- 200 random feeds against a model written for this review. They had late, repeated and conflicting
  messages, chains of corrections, trades at the edges of rows and allowances, and restarts and kills with
  new calendars, allowances, kinds and reaches. BARS and CHANGES agreed at every length, with and without
  HOURS.
- Odd prices, times, cursors, options and CSV files, a leap second, and a second server on the same data
  or ports.
- Data that was cut short, damaged, restored or reached through a link, and data from two earlier builds,
  with a stop and a kill while 600,000 closing trades were being copied. A journal that was cut in half after
  a kill opened without its later trades. The server logged that, and refused the later cursor.
- A hundred charts at once during live feeds, and a shutdown with 370,000 messages waiting. None was lost.
- Five years of bars with a gap in every open minute (0.3 s), 500,000 conflicts, and 40,000 cancellations
  in a day of 500,000 trades.

Two unlikely inputs were slow. A new `--look-back` over 509,000 open gaps delayed the start by 56 s.
Filling a week's gap of 200,000 messages in random order took 82 s, against 3 s in reverse order.

### For the owner to decide

README.md or NOTES.md already allows each of these, but each could mislead a chart. The worst is first.
Times are on 2027-01-08, with `--look-back 1m`, and a trade is dated when it's sent unless it says
otherwise.

1. **A canceled trade can show as `ok`, though every message is within the look-back.** Send 1, a trade
   at 14:30:10; 3, a heartbeat at 14:30:21; 4, `CORRECT 2` to a price of 12 at 14:31:05; and 5, `CANCEL 1`
   at 14:31:30. Message 2, a `CORRECT 1` from 14:30:20, is lost. The 14:31 bar is `12 12 12 12 100 1 ok`.
   With message 2 there's no such bar. NOTES.md excuses this, but its rule 5 doesn't. Should a trade that
   hangs on a missing number mark its own bar?
2. **Two strays in a row spoil every later bar, and nothing undoes it.** After message 1, send heartbeats
   900000000 and 900000001, and then go on from 2. Each bar from then on is incomplete, and `as_of` stands
   still. A single number that's up to 10,000 too high does the same until the feeds catch up. Should an
   operator be able to withdraw a number?
3. **A wrong message that comes first keeps its `ok`.** Send 2 as a trade at 999 at 14:31, and then the
   real 2 at 15:30. The bars around 15:30 are marked, but 14:31 is `999 999 999 999 100 1 ok`. Should a
   conflict mark both messages' bars?
4. **During a recount, bars that are about to change say `ok`.** After `regular` was changed to `volume`,
   a day of 460,000 trades kept its old prices for 3 s. After an upgrade from 24d1a87, the first reply
   still counted a corrected trade twice. Only STATUS tells. Should those bars be marked?
5. **A replay that has a new `sent` unmarks what's still missing.** With 1 at 14:30 and 5 at 14:50, send
   2 again, dated 14:31 but with a `sent` of 15:00. Messages 3 and 4 are still missing, but nothing before
   14:49 is marked. README.md forbids such a replay. Does the real one keep `sent`?
6. **A lost cancellation can leave its trade `ok`.** That lasts until the next message if it's the newest,
   even in a bar that ended before `as_of`. It's for good if it was sent after the look-back, so that
   setting has to cover the exchange's latest cancellations.
7. **A cancellation that names a correction of a higher number does nothing.** Send 1, a trade; 2,
   `CORRECT 3`; 3, `CORRECT 1`; and 4, `CANCEL 2`. The trade stays, and says `ok`. A correction that names
   a heartbeat also makes a trade that says `ok`. Should such messages mark their bars?

## 2027-01-08, a second look (7059f10)

**Two bugs were found,** and the second is minor. This review looked where the first didn't, all on the
built server. These went as they should:
- Feeds with one message in each datagram, during a recount of 3.9 million trades, and with bursts of
  cancellations in that day's busy minutes.
- Writes that were refused and then allowed, the data's folder moved, removed or replaced while in use,
  and eight kills while busy. A copy of a running server's folder either opened with the right totals or
  was refused as damaged.
- An upgrade from the first build (a5dd7f8), and going back to the one before the closing auction, which
  refuses the data.
- Charts that pipeline, half close, never read, stay silent for five minutes or use up the file descriptors.
- A look-back or look-ahead of thousands of years, and calendars at the years 0 and 9999.

### Bugs

1. **Busy charts make the server lose messages that both feeds delivered.**
   - Input: start on new data with `--look-back 1m`, and save a trade in each of 390 minutes for each of
     50 stocks. Then send 5,000 more trades a second for 15 s, in order and evenly spaced, each in its own
     datagram to both feeds. Meanwhile 200 connections each ask for one of those stocks' day, as in
     `BARS S1 1m 2027-01-08T00:00:00Z 2027-01-09T00:00:00Z`, and ask again as soon as they have the reply.
   - Right answer: all 75,000 trades are saved and every bar is `ok`, however long the charts have to
     wait. Neither feed had a gap, and the rate is a quarter of README.md's. NOTES.md allows a loss only in
     a crash, while the server is down, or when it's 200,000 behind.
   - What it did: four runs lost 4,132, 15,167, 24,578 and 34,569 trades, in 26 to 51 gaps. In the worst, a
     bar of 1,500 trades was `11 16 10 12 80400 804 incomplete`. The bars are marked, but stay wrong until
     someone replays the feed. Nothing was logged, and STATUS had no bad lines. /proc/net/udp counted drops
     on both of the server's sockets.
   - Charts that ask once a second do it too. With 3,000 of them asking for BARS, it lost 23,703. With 3,000
     asking for CHANGES, at 10,000 trades a second, three runs lost 217 to 9,345 of 150,000.
   - Nothing was lost with no charts or 50, at 3,000 trades a second, or with ten in each datagram. The
     server had two cores to itself, the sender and the charts had one each, and `net.core.rmem_max` was
     4 MiB.
   - With no charts, README.md's 20,000 a second over 3,000 stocks also lost 0.1% to 1.4% in each of four
     runs, when each message had its own datagram.
2. **A cancellation from beyond the look-back isn't logged if it arrives before its trade.**
   - Input: with `--look-back 1m`, send `2 2027-01-08T15:30:00Z CANCEL 1`. A second later, send 1, a trade
     that's made and sent at 14:30.
   - Right answer: the log says that a message about trade 1 is outside `--look-back`, as it does when they
     come in order. NOTES.md says that such a message is logged, and that's the operator's only sign that
     the setting is too short.
   - What it did: it logged nothing. The bars were right.

### For the owner to decide

These go on from the list above, with the same settings.

8. **When the calendar runs out, HOURS charts stop without a sign.** End the calendar on Thursday the 7th,
   send a trade at 10 that day, one at 20 on Friday and a heartbeat on Monday, and ask for January. The 1w
   bar is `10 10 10 10 100 1 ok`, and CHANGES at 1d lists nothing while `as_of` moves on. Nothing is logged.
   `ERR calendar` comes only once `from` is past the last close, so only `calendar_end` in STATUS tells.
   Should the server warn when the feeds pass the calendar's end?
9. **Item 1 also happens when the lost message is a cancellation,** though README.md names only a lost
   correction. Send 1, a trade at 14:30:10; 3, a heartbeat at 14:30:21; and 4, `CORRECT 1` to a price of 12
   at 14:31:05. Message 2, a `CANCEL 1` from 14:30:20, is lost. The 14:31 bar is `12 12 12 12 100 1 ok`,
   and with message 2 there's no such bar. Does the exchange ever correct a canceled trade?
10. **A backlog needs more memory than a small container has.** With 190,000 messages waiting on each feed
    while the disk refused writes, a limit of 64 MB (`STET_MEMORY`) ended the server with exit 101. At 80 MB
    it dropped a chart's connection but saved them all, and from 96 MB all was well. Should README.md give a
    minimum?
