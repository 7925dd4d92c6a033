# Notes

## Open questions
- **May the host play?** The host wrote the markets' usual prices, and so knows more than the others.
  For now the host may play, and sees no more of the running game than any other merchant.
- **Should there be standings?** A rival's profit says something about distant prices, so for now a
  merchant sees only their own.
- **Who may join?** For now, anyone who is signed in and has the game's id, which can't be guessed.
  Nothing stops one person from joining under two names, or two players from talking to each other.

## What must always hold
1. No news outruns a caravan: my caravan decides only by reports that could have reached it by road.
2. An older report never replaces a newer one about the same market.
3. My caravan never carries more than its load, and never trades a unit outside my price limit.
4. My coins and goods are whole numbers that change only by my caravans' trades. None are lost,
   spent twice or paid twice, even if the server crashes.
5. Arrivals happen in time order, and every unit that's traded moves the price.
6. I learn nothing of a distant market, or of how my caravan is doing, until the news reaches my home.
