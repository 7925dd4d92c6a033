# Notes

## What must always hold
1. No news outruns a caravan: my caravan decides only by reports that could have reached it by road.
   A report has its market's true prices after the trading of its date, and moves only with the caravans.
2. An older report never replaces a newer one about the same market.
3. My caravan never carries more than its load, and never trades a unit outside my price limit.
4. My coins and goods are whole numbers that change only by my caravans' trades. None are lost or spent twice,
   each trip is paid and logged exactly once, and a stop refunds at most once. That holds through crashes,
   retries and requests at the same time.
5. Arrivals happen in time order, and every unit that's traded moves the price.
6. I learn nothing of a distant market, or of how my caravan is doing, until the news reaches my home.
   Repeating or stopping the caravan tells me nothing sooner.
7. Falling behind, or a small step back of the clock, never shows me an earlier day, or a day that
   depends on where any caravan is, even through a restart. I'm answered for the clock's day, or refused
   as I would be in every other game at that moment.
8. An invitation admits one merchant, once, even through crashes, retries and requests at the same time.
   Nobody joins a game that has invitations without one, and only its host's list shows a code.
9. A repeating caravan never takes another coin or unit from my home after its dispatch. It never sets out
   with more coins than its first purse, more often than `trips`, or after I've stopped it.
10. A price, a finished trip or a `back_by` that I was shown never turns out to be untrue, even through a crash.
    So a trip's `back_by` never gets later, and the trip ends by that day. My home and my trips agree with every
    stop, dispatch and leaving from before their dawn, however long that takes to save.
11. A deleted member's caravans never trade or carry news afterward, however soon the server stops and however
    long it's down. They still do all that was due before the deletion.

There are two exceptions, and README.md says what each can show.
- **A clock that's followed back.** The server follows a step back of over a minute, one that it couldn't save
  before it stopped, and one of any size that's made while it's stopped. Rules 6 and 7 don't cover those. Rule 10
  does, unless the clock goes back to before a dawn that was shown but not saved.
- **Timing.** Rule 6 doesn't cover how long a reply takes, or when refusals begin and end.

## Other rules
- The host may play, and sees no more of the running game than any other merchant.
- Nobody sees a rival's profit while a game runs.
- A game has no winner and no last day. It goes on until its host ends it.
- A game's invitations are all made when it's opened. The host can't add any, or remove a merchant.
- A merchant's home town is chosen once.
- A leaver's caravans vanish with the news that they carry. What they had already told others is kept.
- A caravan can't be given new orders, or recalled from a trip, and it changes course only in a town.
- A caravan trades only in the town that its current order is making for, and not in one that it
  passes through. A town that it has skipped or tried isn't gone back to for that order.
- A report rules a town out if the good is sold out, isn't traded there, is outside the limit, or
  costs more than the caravan has.
- Of two ways that are equally quick, a caravan takes the one whose first road the host listed first.
- Towns never run out of coins, and sending a caravan costs nothing.
- A trip's profit counts coins only, so one that brings goods home shows a loss until they're sold.
- A page of trips with very long logs can have fewer than its `limit`. Its `next` leads to the rest.
- A stop can't be taken back. Once it has brought a caravan's purse back, another stop gets 404, unless it
  repeats the `Idempotency-Key`.
- A stop, dispatch or leaving counts from when the server takes it up, and not from when it's answered.
- A dispatch that repeats its `Idempotency-Key` gets the first reply, even if its `back_by` has since come down.
- An `invitations`, `invitation`, `repeat` or `give_up_after` that's null counts as left out.
- `give_up_after` may be more than `trips`.
- An `invitation` that isn't text gets 400, like any field of the wrong type, even in an open game.
- A stop whose `:number` can't be read as a whole number gets 404 even before `catching_up` and
  `not_joined`, as a dispatch that can't be read gets its 400.
- Names in requests have to match the host's exactly, though two towns or two goods can't differ only
  in case.
- In a new game's names, white space means any of Unicode's, and the zero-width U+200B to U+200D, U+2060 and U+FEFF.
