# Notes

## Open questions
- Should a small step back that's made while the server is stopped make time stand still too? Today it's followed,
  like one in the last half second before the stop, which looks the same to the next start. So it can show an
  earlier day, against rule 7. To catch it, even an idle server would have to save the time several times a second.

## What must always hold
1. No news outruns a caravan: my caravan decides only by reports that could have reached it by road.
   A report has its market's true prices on its date, and moves only with the caravans.
2. An older report never replaces a newer one about the same market.
3. My caravan never carries more than its load, and never trades a unit outside my price limit.
4. My coins and goods are whole numbers that change only by my caravans' trades. None are lost,
   spent twice or paid twice, even if the server crashes.
5. Arrivals happen in time order, and every unit that's traded moves the price.
6. I learn nothing of a distant market, or of how my caravan is doing, until the news reaches my home.
7. Falling behind, or a small step back of the clock, never shows me an earlier day, or a day that
   depends on where any caravan is, even through a restart. I'm answered for the clock's day, or refused
   as I would be in every other game at that moment.
8. An invitation admits one merchant, once, even through crashes, retries and requests at the same time.
   Nobody joins a game that has invitations without one, and only its host's list shows a code.
9. A repeating caravan never takes another coin or unit from my home after its dispatch. It never sets out
   with more coins than its first purse, more often than `trips`, or after I've stopped it.
10. Each trip is paid and logged exactly once, and a stop refunds at most once, even through crashes,
    retries and requests at the same time.
11. Neither repeating nor stopping tells me anything of a trip before it has ended.
12. A trip never ends later than any `back_by` that I was shown for it.
13. Within one trip, `back_by` never gets later, even through a crash.
14. A price, a finished trip or a `back_by` that I was shown never turns out to be untrue. My home and my trips
    agree with every stop, dispatch and leaving from before their dawn, however long that takes to save.
15. A deleted member's caravans never trade or carry news afterward, however soon the server stops and however
    long it's down. They still do all that was due before the deletion.

Rules 12 to 14 have one exception: the server follows its clock back to before a dawn that was shown but not
saved, as after a crash with the clock set back. README.md says when a clock is followed.

Rules 6 and 7 don't cover a clock that's followed back either, and rule 6 doesn't cover the timing of a
reply or a refusal. README.md says what those can tell.

## Other rules
- The host may play, and sees no more of the running game than any other merchant.
- Nobody sees a rival's profit while a game runs.
- The quotas and the shortest day are all that limit a member's use of the server.
- A game's invitations are all made when it's opened. The host can't add any, or remove a merchant.
- An `invitations` or `invitation` that's null counts as left out. An `invitation` that isn't text gets
  400, like any field of the wrong type, even in an open game.
- A merchant's home town is chosen once. There's no leaving a game, short of deleting the account.
- When a member deletes their account, their caravans vanish with the news that they carry, and the
  games that they host end for everyone. What those caravans had already told others is kept.
- A game has no winner and no last day. It goes on until its host ends it.
- A caravan can't be given new orders, or recalled from a trip, and it changes course only in a town.
- A stop can't be taken back. Once it has brought a caravan's purse back, another stop gets 404, unless it
  repeats the `Idempotency-Key`.
- A stop whose `:number` can't be read as a whole number gets 404 even before `catching_up` and
  `not_joined`, as a dispatch that can't be read gets its 400.
- A `repeat` or `give_up_after` that's null counts as left out. `give_up_after` may be more than `trips`.
- Each trip of a repeating caravan counts as one of the 100 whose logs are kept.
- When a caravan passes through home, `back_by` is counted afresh from that day. So the days that it spent
  making for a town that it then skipped still count.
- A stop, dispatch or leaving counts from when the server takes it up, and not from when it's answered.
- A dispatch that repeats its `Idempotency-Key` gets the first reply, with the `back_by` that that had.
- A caravan trades only in the town that its current order is making for, and not in one that it
  passes through. A town that it has skipped or tried isn't gone back to for that order.
- A report rules a town out if the good is sold out, isn't traded there, is outside the limit, or
  costs more than the caravan has.
- A report gives a market's prices after that day's trading.
- Of two ways that are equally quick, a caravan takes the one whose first road the host listed first.
- Towns never run out of coins, and sending a caravan costs nothing.
- A trip's profit counts coins only, so one that brings goods home shows a loss until they're sold.
- Names in requests have to match the host's exactly, though two towns or two goods can't differ only
  in case.
- In a new game's names, white space means any of Unicode's, and the zero-width U+200B to U+200D, U+2060 and U+FEFF.
- After an outage, arrivals are run on the days that they were due.
