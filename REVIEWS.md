# Reviews

## 2027-01-07, at 544c522

### Bugs
Both are seen in the same game. It has one-second days, the good salt, and the roads A–B of 2 days and B–C
of 4. In A, salt has stock 5, price 10 and recovery 0. In B it has stock 10, price 30 and recovery 1. Ann and
Bob both live in A. On day 0, Bob dispatches first:

    {"purse": 100, "repeat": {"trips": 2}, "orders": [
      {"do": "buy", "good": "salt", "units": 5, "max_price": 20, "towns": ["A"]}]}

Half a millisecond before the dawn of day 1 (`opened_at` and one second), he sends
`POST /games/:id/caravans/1/stop`. It answers `{"last_trip": 0}`, so his caravan never sets out. Both bugs
need that stop to be still in flight when Ann's request comes, so use two connections that are already open.
The server was otherwise idle, with a healthy disk and clock.

**1. The list of trips shows a finished trip that never happened, and then takes it back.**
- Input: on day 0, after Bob, Ann dispatches a purse of 100, to buy 5 salt at up to 20 in A and sell salt at
  25 or more in B. At the dawn of day 1 she sends `GET /games/:id/trips`.
- Right answer: no trips, since her caravan has bought the 5 salt and is on its way to B. README.md says that
  trips answer "as if every arrival had been run at its dawn" and that a log is never edited, and rule 10 says
  that a trip is logged exactly once. The only exception that it gave was for `back_by`, on an unsaved home.
- What it did, in 11 of 30 games: 200, with caravan 1 finished, `returned_on` 1, profit 0 and `no_deal` in A, as
  if Bob had bought the salt. A tenth of a second later the list was empty, and her home showed the caravan
  out. On day 5 it was listed again, with `returned_on` 5 and profit 75.
- With only the order to buy, the trip stays in the list but changes, from `no_deal` and 100 coins to 5 salt and
  40 coins. That was seen in 33 of 60 games, with the stop sent 0.2 to 2 ms before dawn.

No coins or goods were lost in these, and what was saved was right. Only the reply was wrong.

**2. A home shows prices that its market never had.**
- Input: Ann has no caravan out. At the dawn of day 1 she sends `GET /games/:id/home`.
- Right answer: A's report for day 1 has stock 5, `buy_at` 10 and `sell_at` 9, since nobody traded. Rule 1 says
  that a report has its market's true prices on its date.
- What it did, in 3 of 30 games: stock 0, `buy_at` null and `sell_at` 14. A tenth of a second later, the report
  for the same day was right. With her caravan of bug 1 setting out that dawn, her home was right in all 30.

### For the owner to decide
README.md or NOTES.md names each of these, and each was seen.
- **One member's games can shut everyone out after an outage.** One host had 20 games of the largest size, with
  one-second days and every caravan repeating. While the server ran, they held nobody up. After a three-minute
  outage, a stranger's game with no caravans got no home for 21 s. The wait grows with the outage, and every
  game shares it. Should the shortest day be longer, or the quota smaller?
- **When refusals begin can tell how a distant trade went.** Ann's lone caravan went to sell in B, 6 days away,
  or else in C, a day further. Saves were made to fail on day 7. Her home was refused from day 18 if it had sold
  in B, and from day 13 if it hadn't.
- **In an open game, a second account sees a distant market at once.** Games are open unless the host asks for
  invitations. Should that be the default?
- **A host who deletes their account ends their games for everyone,** with no warning to either side. The other
  players' trips were 404 a moment later.

### What else was tried, with nothing found
- A model written for this review, beside the built server: 42 random games of 300 days, with about 9,000
  dispatches, 700 stops, 31,000 homes, players who left, and 30 kills at dawn with outages of up to 13 s. All
  that was compared matched, including news, logs and `back_by`.
- A stranger on each route of a game, a rival's cursor, a name signed up again after it was deleted, and an
  `Idempotency-Key` reused for another body, game or member.
- Eleven or twelve callers at once on one invitation, one purse, one stop and one key.
- Numbers at and past their limits, nulls, repeated and unknown fields, odd and look-alike names, and the
  largest map and orders with the longest names.
- A 20 s hold-up, a second server on the same data (refused), data behind a link, and saves that fail and then
  work again. With the data file cut short after a kill, the store refuses to start, or logs that it has set
  the torn end aside.

Setting the clock back wasn't tried, and a limit on file size stood in for a full disk.

### What README.md called proved
In a scratch copy, `stet prove` still passed with all four of these slips. README.md now calls those parts only
tested. The tests weren't run on the copy.
- Caravans trade with a copy of the town's market, so no trade changes the town's stocks or prices.
- Stopping one caravan ends any other repeating caravan of its owner's that comes home first.
- Every stall recovers one unit a day, whatever the host chose.
- Every dispatch with a purse over 500 gets 400.
