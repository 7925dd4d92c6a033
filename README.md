# Old News Caravans

A slow trading game, served over HTTP as JSON. A host sets out towns, goods and roads. Players send
caravans from their home towns, with price limits and fallback destinations, and come back later to
see what they made. Prices follow local stocks, and news of them travels only as fast as the caravans.

## Running it

    stet build
    tmp/main

It listens on 127.0.0.1:8080 and keeps its data in data/. `HOST`, `PORT` and `DATA` change those.

A server is meant for a club whose members won't try to overload it. One who does can hold up the
others' games, even within the quotas.

## A first trip

A day in the example game lasts two seconds. Sign up, open the game, and settle in Brine:

    field() { python3 -c "import json, sys; print(json.load(sys.stdin)['$1'])"; }
    TOKEN=$(curl -s 127.0.0.1:8080/join --json '{"name": "ann", "password": "a long password"}' | field token)
    api() { curl -s -w '\n' -H "Authorization: Bearer $TOKEN" "127.0.0.1:8080$@"; }
    GAME=$(api /games --json @examples/salt-road.json | field id)
    api /games/$GAME/merchants --json '{"home": "Brine"}'

Salt is cheap here. Send some to Hill, or failing that to Moor, and have wool brought back:

    api /games/$GAME/caravans --json '{"purse": 300, "orders": [
      {"do": "buy", "good": "salt", "units": 15, "max_price": 22, "towns": ["Brine"]},
      {"do": "sell", "good": "salt", "min_price": 30, "towns": ["Hill", "Moor"]},
      {"do": "buy", "good": "wool", "units": 10, "max_price": 25, "towns": ["Hill"]},
      {"do": "sell", "good": "wool", "min_price": 26, "towns": ["Brine"]}]}'
    sleep 40
    api /games/$GAME/trips
    api /games/$GAME/home

To have a caravan make its trip three times while you're away, add `repeat`. This one is stopped on its
second trip, so that's its last:

    api /games/$GAME/caravans --json '{"purse": 200, "trust_days": 0,
      "repeat": {"trips": 3, "rest_days": 1, "give_up_after": 2}, "orders": [
      {"do": "buy", "good": "salt", "units": 8, "max_price": 22, "towns": ["Brine"]},
      {"do": "sell", "good": "salt", "min_price": 25, "towns": ["Hill"]}]}'
    sleep 35
    api /games/$GAME/caravans/2/stop -X POST
    sleep 20
    api /games/$GAME/trips

## The game

**Joining.** Anyone who has an open game's id can join it, under as many names as they care to sign up,
and so watch several markets. To stop that, open the game with `invitations`, and hand out its codes.
Everyone needs one to join, even the host, or gets 403 `not_invited`. Only a join that succeeds uses a
code up, and it stays used if that member deletes their account.

**Time.** Everything happens at dawn, and goes on while you're away. A caravan sets out at the dawn
after it's dispatched, and takes the quickest roads. Caravans that reach a town on the same day trade
in the order that they were dispatched.

**Prices.** A market has a usual `stock` of each good that it trades, and a `price` at that stock.
Each unit that's bought raises the price by `step`, and each that's sold lowers it. A market pays one
step less than it asks, and stops buying once that's nothing. Each day its stock moves `recovery`
units back toward the usual.

**Orders.** A caravan carries out its orders in turn, and then goes home. Each has a list of `towns`:
the destination, and then its fallbacks.

| `do` | Other fields | What the caravan does |
|-|-|-|
| `buy` | `good`, `units`, `max_price` | Tries the towns until it has the units, is full or has no coins |
| `sell` | `good`, `min_price` | Tries the towns until it has none of the good |
| `visit` | | Goes to every one of the towns, for their news |

A limit applies to each unit. In every town on its way, the caravan looks at its newest report of
the town that it's making for. If that says that not one unit could be traded, it skips to the next
fallback. The report may be out of date, so a caravan with `trust_days` ignores any that's older
than that. With no report, it goes to see. What it doesn't sell ends up in your warehouse, and can be
sent out again as `cargo`.

**News.** A caravan notes the prices in each town that it comes to. It swaps reports with every
caravan that it passes on a road or meets in a town, whoever owns it. A town hears the news of all who
come, but tells only its own merchants and their caravans. You see your home town's prices, the
reports that have reached it, and of a caravan only its `back_by` until it's back.

**When it will be back.** A dispatch's reply, and each entry in `caravans_out`, has `back_by`: the day by
which that trip will have ended. It may end sooner. The count begins at `leaves_on`, and goes by the quickest
roads through every town of the orders in turn, fallbacks included, and then home.

A caravan drops a town when it skips it, or is done with that order before getting there. You learn of that
when the caravan is in your home town, as it sets out or passes through. `back_by` is then counted afresh
from that day, through the towns that it has left, and so may come down. A town that it drops anywhere else
goes on counting until then, since that news hasn't reached you.

For a repeating caravan it's for the trip that's shown, which begins with all its towns again, and a stop
doesn't change it. A finished trip has `returned_on` instead. For a caravan that was saved before there was
`back_by`, a town that it had already dropped counts until it's next in your home town.

**Repeating.** A caravan with `repeat` begins the same orders afresh after each trip.

| Field | Range | Meaning |
|-|-|-|
| `trips` | 2 to 100 | The most that it makes in all |
| `rest_days` | 0 to 1,000, default 0 | It leaves again on `returned_on` + 1 + `rest_days` |
| `give_up_after` | 1 to 100, optional | It ends after this many trips in a row with a profit of 0 or less |

Each trip is logged, and counts toward your profit. Between trips the caravan keeps its goods, and its
coins up to its first purse, and you're paid the rest. It keeps its `number`, stays one of your five, and
meets nobody while it rests. For ties, it counts as dispatched at the dawn when it returned. From its
second trip on, only a report dated after its previous return can rule a town out.

Wherever it's shown, it has `repeat` and `trip`, and that trip's `leaves_on`, `purse` and `cargo`. In
`caravans_out` it also has `stopping` and `profit_so_far`. Its last trip unloads everything, and has
`ended`: the first of `stopped`, `finished` and `gave_up` that applies.

**Stopping.** A repeating caravan that has set out finishes its trip. One that hasn't gives back its purse
and cargo at once, and no trip is added or edited. The reply's `last_trip` is how many trips it will have
made in all. A number that isn't among your caravans out gets 404, and one without `repeat` gets 409
`not_repeating`.

**Leaving.** Deleting your account ends the games that you host. In the others, your caravans do all that was due
before then, and nothing at any later dawn, even if the server stops at once.

## Routes

All but the first two need the header `Authorization: Bearer TOKEN`. A refusal has an `error` code
and a `message`.

To retry a write safely, send an `Idempotency-Key` header. A key lasts 24 hours from the write that used it,
however long the game's days are, and retries don't extend that. A later retry is taken for a new request, so it
can send a second caravan with a second purse, or open a second game. So look at your home, your trips or your
games before you retry that late.

`POST /join` never repeats its reply. If a retry gets 409 `taken`, the first try may have worked, so send the same
name and password to `POST /login`. If that's refused, the name is someone else's.

| Route | What it does |
|-|-|
| `POST /join`, `POST /login` | Take a `name` and a `password`, and return a `token` |
| `POST /logout`, `DELETE /me` | End the session, or the account. An older session has to send the `password` |
| `POST /games` | Opens a game like examples/salt-road.json. Give its `id` to those you invite |
| `GET /games` | The games that you host or play in |
| `GET /games/:id` | Its settings, towns, goods and roads, but nothing of its markets |
| `GET /games/:id/invitations` | Its `unused` codes, if you're its host |
| `DELETE /games/:id` | Ends the game, if you're its host |
| `POST /games/:id/merchants` | Joins it, with a `home` town, and an `invitation` if it has them |
| `POST /games/:id/caravans` | Dispatches a caravan with `orders`, and any of `purse`, `cargo` (as in `{"salt": 3}`), `trust_days` and `repeat` |
| `POST /games/:id/caravans/:number/stop` | Stops a repeating caravan. It needs no body |
| `GET /games/:id/home` | Your coins, profit, warehouse, caravans that are out, and news |
| `GET /games/:id/trips` | The logs of your last 100 trips, latest first. It takes `limit`, and `from` a reply's `next` |

| Setting | Range | Default |
|-|-|-|
| `seconds_per_day` | 1 to 604,800 | 600 |
| `starting_coins` | 1 to 1,000,000,000 | 1,000 |
| `caravan_load` | 1 to 1,000 units | 20 |
| `invitations` | 1 to 40 | None, so the game is open |
| A road's `days` | 1 to 100 | |
| A market's `stock` and `price` | 0 to 10,000, and 1 to 1,000,000 | |
| Its `step` and `recovery` | 1 to 10,000, and 0 to 10,000 | 1 and 1 |

A game has up to 32 towns, 12 goods and 40 merchants, who each have 5 caravans. A caravan takes up to
10 orders of 5 towns each. A member may host 20 games and play in 100.

A new game's title, towns and goods can't be all white space, or have a control character (U+0000 to U+001F, or
U+007F to U+009F). One that does gets 400, with its `field`. A game that was saved with such names can be played.

## When the server falls behind

Joining, dispatching, stopping, your home and your trips answer for the clock's day, as if every arrival
had been run at its dawn. A request that finds arrivals due in its game runs them first. But once an arrival in
any game on the server is five seconds late, those five routes refuse in every game, with 503
`catching_up`, until none is. That can happen after an outage, under overload or on a full disk. The
refusal changes nothing, so send the request again, with the same `Idempotency-Key`. Once a full disk has
room again, it can be up to a minute before the arrivals are tried again.

The largest game (32 towns, 12 goods and 200 caravans), with one-second days and every caravan repeating,
caught up after a ten-minute outage in about 4 s, from starting the server to its first answer. It took 3.7 s
on tours of 30 towns, and 4.4 s on five-day trips, of which it had about 20,000 to log. Each was one run
of slow/outage.stet, on four cores.

Your home and your trips agree with every stop, dispatch and leaving from before that day's dawn. So the first
look after a dawn waits until all that the server was saving has been saved, or has failed. It's then for a day
that the clock reached during the request, which on a very slow disk may be over already. Once such a wait has
lasted five seconds, as it does if the disk stalls or gives errors, homes and trips are refused in every game
with `catching_up` until it ends. A full disk doesn't hold that wait up.

Timing can still tell a little:
- A reply is slower if it has arrivals to run. That can tell that caravans in your game reached some town
  at the last dawn or few, and roughly how many. An overloaded server that has to turn requests away, with
  a 503 of another code, is likelier to drop such a reply.
- The first look after a dawn is slower if anything is being saved, in any game.
- Refusals begin five seconds after some caravan on the server was due somewhere, and last longer the more
  there is to run. If none follow an outage, no caravan was due in it, except in its last five seconds.

None of that names a caravan or a town. But if few others are out, it can tell which way yours went, and so
whether a distant price was within your limit.

## When the clock is set back

While the server runs, a step back of up to a minute makes its time stand still, in every game, until
the clock has made it up. It stands at its last reading, and reads the clock ten times a second. So if
the step comes within a tenth of a second after a dawn, the day that stands is the new one only if a
request or an arrival, in any game, made the server look in between.

A standstill is saved. So after a restart, by signal or crash, time goes on standing where it stood. The server
follows the clock back instead:
- after a step of over a minute
- if the clock is over a minute short of the standstill when the server starts
- if it restarts without having saved the step. That can happen if the step came in the last half second before
  it stopped, or while the disk was failing or too slow to save it in time. A step that's made while the server
  is stopped isn't seen at all, though a standstill that had already begun goes on.

Nothing that was saved is then undone, but a home's day goes back, as far as the game's latest arrival anywhere,
and so can tell when that was. The home town's own prices are then shown for that earlier day.

That's the one way in which a price, a finished trip or a `back_by` that you were shown can turn out untrue. If
the server follows the clock back to before a dawn, as when it crashes and starts with its clock set back, anyone
can act before that dawn again, unless the game's arrivals of that day or a later one were saved.

## How sure it is

### Proved

The proofs leave out the code around the game's rules. It's only tested that the server hands the rules the real
caller, time and request, saves what they decide, and shows the right names and numbers.

A home or a list of trips may be worked out from a dawn that hasn't been saved yet. It's only tested that the
saved one will agree, and that the time that they're worked out for is on the clock's day.

**News**
- No caravan decides by a report, and no home shows one, sooner after its date than it could have
  come by road. Working out the quickest ways, here and for `back_by`, is only tested.
- A report begins in its own town, with that day's date and the market's true prices after trading.
  It reaches another town only with a caravan that arrives there.
- A caravan gets a report only in a town that it has come to, or by passing another on a road where
  some caravan has it. A town tells its news only when one of its own caravans is there. Who has
  told whom, when several meet on one road between two arrivals, is only tested.
- No town, and no caravan during a trip, forgets a report or replaces it with any but a newer one of the
  same market.

**Caravans**
- If a dispatch is accepted, the caravan has just the purse, cargo, `trust_days`, `repeat` and orders that it
  names, and its owner pays just that purse and cargo.
- Once a dispatch has been read, it's refused only if it's overloaded, or its owner hasn't joined, can't afford
  it or has five out. It then costs nothing. That every well-formed dispatch can be read is only tested.
- A caravan keeps to the host's roads, ends its trip only at home, and never ends one twice. That it
  does come back is only tested.
- It never carries more than its load, buys more than was ordered, or trades a unit outside its order's
  limit. Its coins and goods are whole numbers, never negative, and are exactly what it left with and
  what its log says that it traded.

**When it will be back**
- Until a caravan sets out, its `back_by` is `leaves_on` and the distances through all its towns and home.
- From its dispatch on, a trip's `back_by` never gets later, and the trip ends by that day. That it comes down
  as far as it should, and that all this holds through a crash, is only tested.

**Repeating and stopping**
- The end of a trip takes no coin or unit from home, and pays in all that the caravan doesn't take out again.
- Each further trip has the same number, orders and `repeat`, is counted one higher and no higher than
  `trips`, and has no more than the first purse.
- A caravan never goes out again while a stop is waiting for it. That the stop goes on waiting is checked on
  every save.
- A caravan that's known not to be stopped goes out again until it has finished or given up. It's only tested
  that stopping one caravan ends no other, that trips without a profit are counted correctly, and that the next
  trip has the right day and purse.
- A game accepts a stop just for one of your own repeating caravans. If that has set out, nothing on the
  roads changes and nothing is paid. If not, it's taken out, and you get just its purse and cargo.

**Markets and time**
- A caravan trades at the market's prices of that day. Within one visit, each unit moves the price by one step
  and is paid for at its own price, and each unit that the caravan gains is one that the market loses. Buying
  and selling straight back gains nothing.
- A stock recovers at its market's rate, and stops at the usual.
- On a day when no caravan is there, a market changes only by recovery. It's only tested that a market begins
  with the host's numbers, and that a visit's trades, and nothing else, are kept in it afterward.
- A game's days are run in order, none before its dawn, and no day with an arrival is passed over.
- Once a member is noted as having left, their games run no later day until they've been taken out. Their caravans
  vanish only once the game has been run up to the day that they left. It's only tested that deleting an account
  notes that, and that the note is kept until then.

**Coins and goods**
- A merchant's coins and goods, at home and sent out, are what they began with and what the logs of
  their finished trips say that they gained. The proof starts from a new game. A game that was saved
  before goods were counted has only the checks below.
- No route or job lets anyone else spend a merchant's coins or goods, lets anyone but its host end a
  game, or changes a game's settings. The exception is a member who has left, whose coins and goods go with them.
  Nobody but that member can note them as having left.

**Invitations**
- A game gets as many different codes as were asked for, and gives its list only to its host.
- A game with invitations admits a newcomer just if it has room and they bring one of its unused codes.
  That uses up that code and no other. A refused join changes nothing, and nothing else that a game does
  lets anyone in or brings a code back.

**What's far away**
- No join, dispatch, stop, home or list of trips is answered until the game's due arrivals have been run.
  A home shows the clock's day, and a caravan leaves on the next.
- Whether a request is refused with `catching_up` for a late arrival doesn't depend on which game it's for, and the
  refusal changes nothing. That it comes when an arrival is five seconds late is only tested, and so is the
  refusal of a home or a list of trips that has waited too long for the disk.
- Every other reply or refusal from those five routes depends only on what you may know:
  - the settings, the map and the number of merchants
  - your home town's market and news
  - your own coins, goods and orders, and the `back_by` that each of your caravans last left at home
  - for a join, your quota and whether your code is good
  - for your trips, the saved logs. That it leaves out other merchants' logs is only tested.
- A game's page depends only on its settings and its map. So neither it nor those replies give away a code.
- A day's arrivals change nothing that you may know, and end no trip of yours, unless a caravan comes to your
  town.
- None of this covers how long a reply takes, or a request that fails with a bug. The day that's shown, and what
  the replies depend on, aren't covered once the clock has been set back to before a day that was already run.
  That a small step back never does that is only tested. The proof is in src/privacy.stet.

### Checked on every change that's saved
- Each merchant's coins, at home and sent out, equal their starting coins and their profit, and their
  goods have changed only by what their caravans traded.
- The count that limits a merchant to five caravans is the number that they have out.
- A caravan that's been stopped stays stopped and starts no other trip, and one that's gone stays gone.
- In a game with invitations, one code is used up for each newcomer, and none is added.
- A trip's log is filed under its owner and never edited, and a member's quotas of games are kept.

### Only tested
- That news is passed on whenever it should be, and that caravans choose the right fallback, and trade
  in the right market and in the right order on a tie. Random games are compared with a slow model. In
  those, towns may not trade a good, merchants may share a home, caravans repeat and are stopped, and
  players leave. That also covers which reports a repeating caravan ignores.
- That handlers pass on what they're sent, and that replies show the right names and numbers.
- That listing and ending games give away nothing of what's far away. Every route is tried on three
  pairs of games, and the replies of play on random pairs too.
- That crashes, outages, retries and requests at the same time lose nothing and repeat nothing, and
  never let an invitation work twice, a trip be paid or logged twice, or a stop refund twice.
- That what's shown at a dawn still stands later, whatever a rival sent just before it, and however slow the disk.
- That members' leaving has the same effect on a game with outages as without.
- That time stands still through a small step back, even with restarts, on a simulated clock.
- That a game that was saved before there were invitations is open, and that caravans and trips that
  were saved before there were repeats show as they did. Those saved before there was `back_by` show it too.
- That names that can't be read are refused, and that a game that was saved with some can be played.
