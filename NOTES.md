# Notes

## Open questions
- **May the host play?** The host wrote the markets' usual prices, and so knows more than the others.
  For now the host may play, and sees no more of the running game than any other merchant.
- **Should there be standings?** A rival's profit says something about distant prices, so for now a
  merchant sees only their own.
- **Who may join?** For now, anyone who is signed in and has the game's id, which can't be guessed.
  Nothing stops one person from joining under two names, or two players from talking to each other.
  Signing up is free, so one player can watch every market live, with a name in each town, or take all
  40 places. The host can't remove anyone. The alternative is an invitation that works once.
- **How much of the server may one member use?** Each day with an arrival saves the whole game, and all
  games share one writer. A member with 20 of the largest maps and one-second days takes about a tenth
  of a core and writes 9 MB a second, and 30 such members delay other games' arrivals by seconds.
  Replies that are kept for retries let one member fill half of the memory for a day, and a retry whose
  reply was large then gets 409 `already_done`. The alternatives are longer days, and smaller quotas.

## What must always hold
1. No news outruns a caravan: my caravan decides only by reports that could have reached it by road.
   A report has its market's true prices on its date, and moves only with the caravans.
2. An older report never replaces a newer one about the same market.
3. My caravan never carries more than its load, and never trades a unit outside my price limit.
4. My coins and goods are whole numbers that change only by my caravans' trades. None are lost,
   spent twice or paid twice, even if the server crashes.
5. Arrivals happen in time order, and every unit that's traded moves the price.
6. I learn nothing of a distant market, or of how my caravan is doing, until the news reaches my home.
7. Falling behind, or a small step back of the clock, never shows me an earlier day, or a day that
   depends on where any caravan is. I'm answered for the clock's day, or refused as I would be in every
   other game at that moment.

## Other rules
- A merchant's home town is chosen once. There's no leaving a game, short of deleting the account.
- When a member deletes their account, their caravans vanish with the news that they carry, and the
  games that they host end for everyone. What those caravans had already told others is kept. A
  game that's behind catches up first, so their caravans do all that they were due to do by then.
- A game has no winner and no last day. It goes on until its host ends it.
- A caravan can't be recalled or given new orders, and it changes course only in a town.
- A caravan trades only in the town that its current order is making for, and not in one that it
  passes through. A town that it has skipped or tried isn't gone back to for that order.
- A report rules a town out if the good is sold out, isn't traded there, is outside the limit, or
  costs more than the caravan has.
- A report gives a market's prices after that day's trading.
- Of two ways that are equally quick, a caravan takes the one whose first road the host listed first.
- Towns never run out of coins, and sending a caravan costs nothing.
- A trip's profit counts coins only, so one that brings goods home shows a loss until they're sold.
- Names in requests have to match the host's exactly, though two towns or two goods can't differ only
  in case.
- After an outage, arrivals are run on the days that they were due.
