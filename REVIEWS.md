# Reviews

## 2027-01-07, second review, at 1506147

The code is the same as in the review below, so its two bugs are still open. Each game here has one-second days,
the good salt, and the roads A–B of 2 days and B–C of 4, unless it says otherwise.

### Bugs
**1. After a small step back of the clock, a restart shows an earlier day, which tells how a distant trade went.**
- Input: two games in which A–B takes 10 days. Salt costs 10 in B in the first, and 11 in the second. In each, Ann
  lives in A, and on day 0 dispatches a purse of 100 to buy 1 salt at up to 10 in B, or else C. On day 17 the
  clock is set back 10 s, and both homes rightly stay on day 17. A second later the server is stopped with
  SIGTERM, and started again.
- Right answer: the same day in both games, and none before 17. Rule 7 says that a small step back never shows an
  earlier day, or one that depends on where any caravan is. README.md says that time stands still "until the
  clock has made it up", and excepts only a larger step, or one that's made while the server is stopped.
- What it did: the first home showed day 11, and the second day 15, each with A's report redated to that day.
  Those are the days on which her caravan reached B and C. So she learns that B's price was over 10 in the second
  game, where her caravan isn't back until day 29, against rule 6.
- In a scenario: `open_twins(ann)`, `wait(8500ms)`, `move_clock(-7s)`, `wait(500ms)`, `kill()` and `start([])`.
  The two homes go from days 8 and 8 to days 5 and 7.

**2. A deleted member's caravan can go on trading through an outage.**
- Input: in B, salt has stock 10, price 30 and recovery 0. Ann lives in B, and Bob in A. On day 0, Bob dispatches a
  purse of 500 to buy 10 salt at up to 99 in B, and then sends `DELETE /me`. As soon as he has his 204, the server
  is stopped. It's started again on day 4.
- Right answer: Ann's home shows B's stock as 10. NOTES.md says that a leaver's caravans vanish when the account
  is deleted, having done what was due "by then", and his hadn't yet set out.
- What it did: stock 0. His caravan left on day 1 and bought all the salt on day 3. That was so in 10 of 10 games
  after SIGKILL, and in 8 of 10 after SIGTERM. When he was in 30 games, it was so in all 30.
- The window is short: with the server stopped 0.1 s after the 204, or not at all, the stock was always 10.

**3. A rival's dispatch, too, makes a home show prices that its market never had.** This widens bug 2 below, where
only a stop was tried. README.md's warning under "Proved" also names only a stop.
- Input: Ann and Bob live in A, where salt has stock 50, price 10 and recovery 0. Half a millisecond before the
  dawn of day 1, Bob dispatches a purse of 100 to buy 5 salt at up to 20 in A. At dawn, Ann sends
  `GET /games/:id/home`. Use two connections that are already open.
- Right answer: if Bob's reply has `leaves_on` 1, A's report for day 1 has stock 45 and `buy_at` 15. A report has
  the market's true prices after that day's trading (rule 1).
- What it did: stock 50 and `buy_at` 10, and a tenth of a second later 45 and 15 for the same day. That was so in
  all 27 games of 40 in which he left on day 1 and her home showed day 1.

### For the owner to decide
Each of these was seen.
- **A clock that's briefly ahead can freeze a game for as long as it was ahead by.** With ten-minute days, it was
  put a day forward for under 3 s, and then put right. A game with a repeating caravan ran on to day 144, and
  twelve hours later was still there, with no caravan moving. README.md says that nothing is undone, but not
  that play stops.
- **On a slow disk, a home can show a trip as over and paid, and then take that back.** Each sync took 1 s, and a
  rival's stop was sent 0.2 s before dawn. Ann's home showed 1,000 coins and no caravan out, and then, on the
  same day, 900 coins and a caravan with `back_by` 14. This is NOTES.md's second open question, but it's more
  than `back_by` that can be wrong.
- **An `Idempotency-Key` lasts only a day,** which README.md doesn't say. In a game with week-long days, a dispatch
  that was retried 25 hours later sent a second caravan and took a second purse. A retried `POST /join` gets 409
  `taken` at once, so that client has to log in.
- **A place in a game can't be given up or taken back.** A member of 100 games is refused any other until a host
  ends one. One person with an open game's id took all 40 places in half a second, which shut out its host.
- **Full memory shuts everyone out, as a full disk does.** With `STET_MEMORY=128M`, one host's ten games of 200
  repeating caravans were all accepted. A stranger's game was then refused in 16 of 20 tries over 200 s.
  README.md doesn't say how much memory a server needs.

### What else was tried, with nothing found
- The built server's clock, offset in that process alone: about 500 small steps back and 950 large ones while six
  clients read their homes, jumps forward of up to a month, and a step to 1970 and back.
- Syncs that fail with an I/O error or for lack of room, writes that fail for lack of room, and syncs that take
  1.5 s, each with a stop and a dispatch retried under their keys, and then a kill. Coins and trips added up.
- 18 random games that the build before `back_by` (6b559a2) saved in mid-play, some at the largest prices and
  loads, and then both builds run on that data for 120 days. About 13,000 homes and 1,600 trips were the same
  but for `back_by`, which never got later and was always met.
- 200 caravans passing on one road every day, with news of about 32 towns and 40 players reading. No home took
  much over 0.1 s, and it caught up after a two-minute outage in 1 s.
- Paging while trips are added and dropped, odd game ids and methods, and README.md's first trip as it's written.
  A cursor that's cut short or made up gets the first page again, which is the store's way.
- Timing one home at dawn in a small game, with and without a distant arrival. The two ranges overlapped.

README.md's "Proved" section wasn't checked again.

## 2027-01-07, at 544c522

### Bugs
Both are seen in the same game. It has one-second days, the good salt, and the roads A–B of 2 days and B–C
of 4. In A, salt has stock 5, price 10 and recovery 0. In B it has stock 10, price 30 and recovery 1. Ann and
Bob both live in A. On day 0, Bob dispatches first:

    {"purse": 100, "repeat": {"trips": 2}, "orders": [
      {"do": "buy", "good": "salt", "units": 5, "max_price": 20, "towns": ["A"]}]}

Half a millisecond before the dawn of day 1 (`opened_at` and one second), he sends
`POST /games/:id/caravans/1/stop`. It answers `{"last_trip": 0}`, so his caravan never sets out. Both bugs
need that stop to be still in flight when Ann's request comes, so use two connections that are already open.
The server was otherwise idle, with a healthy disk and clock.

**1. The list of trips shows a finished trip that never happened, and then takes it back.**
- Input: on day 0, after Bob, Ann dispatches a purse of 100, to buy 5 salt at up to 20 in A and sell salt at
  25 or more in B. At the dawn of day 1 she sends `GET /games/:id/trips`.
- Right answer: no trips, since her caravan has bought the 5 salt and is on its way to B. README.md says that
  trips answer "as if every arrival had been run at its dawn" and that a log is never edited, and rule 10 says
  that a trip is logged exactly once. The only exception that it gave was for `back_by`, on an unsaved home.
- What it did, in 11 of 30 games: 200, with caravan 1 finished, `returned_on` 1, profit 0 and `no_deal` in A, as
  if Bob had bought the salt. A tenth of a second later the list was empty, and her home showed the caravan
  out. On day 5 it was listed again, with `returned_on` 5 and profit 75.
- With only the order to buy, the trip stays in the list but changes, from `no_deal` and 100 coins to 5 salt and
  40 coins. That was seen in 33 of 60 games, with the stop sent 0.2 to 2 ms before dawn.

No coins or goods were lost in these, and what was saved was right. Only the reply was wrong.

**2. A home shows prices that its market never had.**
- Input: Ann has no caravan out. At the dawn of day 1 she sends `GET /games/:id/home`.
- Right answer: A's report for day 1 has stock 5, `buy_at` 10 and `sell_at` 9, since nobody traded. Rule 1 says
  that a report has its market's true prices on its date.
- What it did, in 3 of 30 games: stock 0, `buy_at` null and `sell_at` 14. A tenth of a second later, the report
  for the same day was right. With her caravan of bug 1 setting out that dawn, her home was right in all 30.

### For the owner to decide
README.md or NOTES.md names each of these, and each was seen.
- **One member's games can shut everyone out after an outage.** One host had 20 games of the largest size, with
  one-second days and every caravan repeating. While the server ran, they held nobody up. After a three-minute
  outage, a stranger's game with no caravans got no home for 21 s. The wait grows with the outage, and every
  game shares it. Should the shortest day be longer, or the quota smaller?
- **When refusals begin can tell how a distant trade went.** Ann's lone caravan went to sell in B, 6 days away,
  or else in C, a day further. Saves were made to fail on day 7. Her home was refused from day 18 if it had sold
  in B, and from day 13 if it hadn't.
- **In an open game, a second account sees a distant market at once.** Games are open unless the host asks for
  invitations. Should that be the default?
- **A host who deletes their account ends their games for everyone,** with no warning to either side. The other
  players' trips were 404 a moment later.

### What else was tried, with nothing found
- A model written for this review, beside the built server: 42 random games of 300 days, with about 9,000
  dispatches, 700 stops, 31,000 homes, players who left, and 30 kills at dawn with outages of up to 13 s. All
  that was compared matched, including news, logs and `back_by`.
- A stranger on each route of a game, a rival's cursor, a name signed up again after it was deleted, and an
  `Idempotency-Key` reused for another body, game or member.
- Eleven or twelve callers at once on one invitation, one purse, one stop and one key.
- Numbers at and past their limits, nulls, repeated and unknown fields, odd and look-alike names, and the
  largest map and orders with the longest names.
- A 20 s hold-up, a second server on the same data (refused), data behind a link, and saves that fail and then
  work again. With the data file cut short after a kill, the store refuses to start, or logs that it has set
  the torn end aside.

Setting the clock back wasn't tried, and a limit on file size stood in for a full disk.

### What README.md called proved
In a scratch copy, `stet prove` still passed with all four of these slips. README.md now calls those parts only
tested. The tests weren't run on the copy.
- Caravans trade with a copy of the town's market, so no trade changes the town's stocks or prices.
- Stopping one caravan ends any other repeating caravan of its owner's that comes home first.
- Every stall recovers one unit a day, whatever the host chose.
- Every dispatch with a purse over 500 gets 400.
