# Old News Caravans

Old News Caravans is a slow trading game for a club of players. This program is its server, which speaks JSON
over HTTP and saves every game on disk.

A host sets out towns, goods and roads. Players send caravans from their home towns, with price limits and
fallback destinations, and come back later to see what they made. Prices follow local stocks, and news of them
travels only as fast as the caravans, so nobody knows what a distant market is paying today.

## Running it

    stet build
    tmp/main

The server prints `ready 8080` once it's listening on 127.0.0.1:8080. It keeps its data in data/. The
environment variables `HOST`, `PORT` and `DATA` change those.

## A first trip

Run these in a second shell, from this folder, against a server that has no data yet. They need curl 7.82 or
later, and Python. The replies below have line breaks added. A day in this game lasts two seconds, so if you
pause between the commands, your days will be later.

Sign up, open the example game, and make your home in the town of Brine:

    field() { python3 -c "import json, sys; print(json.load(sys.stdin)['$1'])"; }
    TOKEN=$(curl -s 127.0.0.1:8080/join --json '{"name": "ann", "password": "a long password"}' | field token)
    api() { curl -s -w '\n' -H "Authorization: Bearer $TOKEN" "127.0.0.1:8080$@"; }
    GAME=$(api /games --json @examples/salt-road.json | field id)
    api /games/$GAME/merchants --json '{"home": "Brine"}' | field coins

That prints `300`, which is the coins that you start with. Salt is cheap in Brine, so send a caravan to buy some
and sell it in Ford, or failing that in Moor:

    api /games/$GAME/caravans --json '{"purse": 300, "orders": [
      {"do": "buy", "good": "salt", "units": 10, "max_price": 22, "towns": ["Brine"]},
      {"do": "sell", "good": "salt", "min_price": 15, "towns": ["Ford", "Moor"]}]}'

The reply says that it leaves on day 1, and will be back by day 7:

    {"number":1,"leaves_on":1,"back_by":7,"purse":300,"cargo":{},"orders":[
    {"do":"buy","good":"salt","units":10,"max_price":22,"towns":["Brine"]},
    {"do":"sell","good":"salt","min_price":15,"towns":["Ford","Moor"]}]}

Wait for it, and then read its log and the news that it brought:

    sleep 12
    api /games/$GAME/trips
    api /games/$GAME/home

It sold all the salt in Ford, and was back on day 5 with a profit of 80:

    {"trips":[{"sent":{"number":1,"leaves_on":1,"purse":300,"cargo":{},"orders":[
    {"do":"buy","good":"salt","units":10,"max_price":22,"towns":["Brine"]},
    {"do":"sell","good":"salt","min_price":15,"towns":["Ford","Moor"]}]},
    "returned_on":5,"coins":380,"profit":80,"goods":{},"log":[
    {"day":1,"town":"Brine","event":"bought","good":"salt","units":10,"coins":125,"last_price":17},
    {"day":3,"town":"Ford","event":"sold","good":"salt","units":10,"coins":205,"last_price":16}]}],
    "next":null}

Your home has today's prices in Brine, and Ford's from three days ago. Your `next_dawn` will differ.

    {"day":6,"next_dawn":"2027-01-07T10:40:07.137Z","home":"Brine","coins":380,"profit":80,
    "warehouse":{},"caravans_out":[],"news":[
    {"town":"Brine","day":6,"days_old":0,"prices":{"salt":{"stock":80,"buy_at":8,"sell_at":7},
    "wool":{"stock":5,"buy_at":48,"sell_at":46},"tea":{"stock":2,"buy_at":110,"sell_at":104}}},
    {"town":"Ford","day":3,"days_old":3,"prices":{"salt":{"stock":30,"buy_at":16,"sell_at":15},
    "wool":{"stock":20,"buy_at":32,"sell_at":31}}}]}

## The rules of play

**Joining.** Anyone who has an open game's id can join it, under as many names as they care to sign up,
and so watch several markets. To stop that, open the game with `invitations`, and hand out its codes.
Everyone needs one to join, even the host, or gets 403 `not_invited`. Only a join that succeeds uses a
code up, and it stays used if that member deletes their account.

**Time.** Everything happens at dawn, and goes on while you're away. A caravan sets out at the dawn
after it's dispatched, and takes the quickest roads. Caravans that reach a town on the same day trade
in the order that they were dispatched.

**Prices.** A market has a usual `stock` of each good that it trades, and a `price` at that stock.
Each unit that's bought raises the price by `step`, and each that's sold lowers it. A market pays one
step less than it asks, and stops buying once that's nothing. Each day its stock moves `recovery`
units back toward the usual.

**Orders.** A caravan carries out its orders in turn, and then goes home. Each has a list of `towns`:
the destination, and then its fallbacks.

| `do` | Other fields | What the caravan does |
|-|-|-|
| `buy` | `good`, `units`, `max_price` | Tries the towns until it has the units, is full or has no coins |
| `sell` | `good`, `min_price` | Tries the towns until it has none of the good |
| `visit` | | Goes to every one of the towns, for their news |

A limit applies to each unit. In every town on its way, the caravan looks at its newest report of
the town that it's making for. If that says that not one unit could be traded, it skips to the next
fallback. The report may be out of date, so a caravan with `trust_days` ignores any that's older
than that. With no report, it goes to see. What it doesn't sell ends up in your warehouse, and can be
sent out again as `cargo`.

**News.** A caravan notes the prices in each town that it comes to. It swaps reports with every
caravan that it passes on a road or meets in a town, whoever owns it. A town hears the news of all who
come, but tells only its own merchants and their caravans. You see your home town's prices, the
reports that have reached it, and of a caravan only its `back_by` until it's back.

**When it will be back.** A dispatch's reply, and each entry in `caravans_out`, has `back_by`: the day by
which that trip will have ended. It may end sooner. The count begins at `leaves_on`, and goes by the quickest
roads through every town of the orders in turn, fallbacks included, and then home.

A caravan drops a town when it skips it, or is done with that order before getting there. You learn of that
when the caravan is in your home town, as it sets out or passes through. `back_by` is then counted afresh
from that day, through the towns that it has left, and so may come down. A town that it drops anywhere else
goes on counting until then, since that news hasn't reached you.

For a repeating caravan it's for the trip that's shown, which begins with all its towns again, and a stop
doesn't change it. A finished trip has `returned_on` instead.

**Repeating.** A caravan that's dispatched with a `repeat`, such as `{"trips": 3, "rest_days": 1}`, begins the
same orders afresh after each trip.

| Field | Range | Meaning |
|-|-|-|
| `trips` | 2 to 100 | The most that it makes in all |
| `rest_days` | 0 to 1,000, default 0 | It leaves again on `returned_on` + 1 + `rest_days` |
| `give_up_after` | 1 to 100, optional | It ends after this many trips in a row with a profit of 0 or less |

Each trip is logged, and counts toward your profit. Between trips the caravan keeps its goods, and its
coins up to its first purse, and you're paid the rest. It keeps its `number`, stays one of your five, and
meets nobody while it rests. For ties, it counts as dispatched at the dawn when it returned. From its
second trip on, only a report dated after its previous return can rule a town out.

Wherever it's shown, it has `repeat` and `trip`, and that trip's `leaves_on`, `purse` and `cargo`. In
`caravans_out` it also has `stopping` and `profit_so_far`. Its last trip unloads everything, and has
`ended`: the first of `stopped`, `finished` and `gave_up` that applies.

**Stopping.** A repeating caravan that has set out finishes its trip. One that hasn't gives back its purse
and cargo at once, and no trip is added or edited. The reply's `last_trip` is how many trips it will have
made in all. A number that isn't among your caravans out gets 404, and one without `repeat` gets 409
`not_repeating`.

**Leaving.** Deleting your account ends the games that you host. In the others, your caravans do all that was due
before then, and nothing at any later dawn, even if the server stops at once.

## Routes

All but the first two need the header `Authorization: Bearer TOKEN`. A refusal has an `error` code
and a `message`.

To retry a write safely, send an `Idempotency-Key` header. A key lasts 24 hours from the write that used it,
however long the game's days are, and retries don't extend that. A later retry is taken for a new request, so it
can send a second caravan with a second purse, or open a second game. So look at your home, your trips or your
games before you retry that late.

`POST /join` never repeats its reply. If a retry gets 409 `taken`, the first try may have worked, so send the same
name and password to `POST /login`. If that's refused, the name is someone else's.

| Route | What it does |
|-|-|
| `POST /join`, `POST /login` | Take a `name` and a `password`, and return a `token` |
| `POST /logout`, `DELETE /me` | End the session, or delete the account |
| `POST /games` | Opens a game like examples/salt-road.json. Give its `id` to those you invite |
| `GET /games` | The games that you host or play in |
| `GET /games/:id` | Its settings, towns, goods and roads, but nothing of its markets |
| `GET /games/:id/invitations` | Its `unused` codes, if you're its host |
| `DELETE /games/:id` | Ends the game, if you're its host |
| `POST /games/:id/merchants` | Joins it, with a `home` town, and an `invitation` if it has them |
| `POST /games/:id/caravans` | Dispatches a caravan with `orders`, and any of `purse`, `cargo` (as in `{"salt": 3}`), `trust_days` and `repeat` |
| `POST /games/:id/caravans/:number/stop` | Stops a repeating caravan. It needs no body |
| `GET /games/:id/home` | Your coins, profit, warehouse, caravans that are out, and news |
| `GET /games/:id/trips` | The logs of your last 100 trips, latest first. It takes `limit`, and `from` a reply's `next` |

These are the numbers that a host can set in `POST /games`.

| Setting | Range | Default |
|-|-|-|
| `seconds_per_day` | 1 to 604,800 | 600 |
| `starting_coins` | 1 to 1,000,000,000 | 1,000 |
| `caravan_load` | 1 to 1,000 units | 20 |
| `invitations` | 1 to 40 | None, so the game is open |
| A road's `days` | 1 to 100 | |
| A market's `stock` and `price` | 0 to 10,000, and 1 to 1,000,000 | |
| Its `step` and `recovery` | 1 to 10,000, and 0 to 10,000 | 1 and 1 |

A new game's title, towns and goods can't be all white space, or have a control character (U+0000 to U+001F, or
U+007F to U+009F). One that does gets 400, with its `field`.

## Limits

- A game has up to 32 towns, 12 goods and 40 merchants, who each have 5 caravans. A caravan takes up to
  10 orders of 5 towns each. A member may host 20 games and play in 100.
- A place in a game can't be given up, short of deleting the account.
- `DELETE /me` needs the `password` in its body once a session is ten minutes old.
- A server is meant for a club whose members won't try to overload it. One who does can hold up the
  others' games, even within the quotas.
- The largest game takes about 55 MB of memory, and ten took about 140 MB. Once memory is full, requests can be
  refused in every game.
- A clock that's briefly ahead can freeze a game for as long as it was ahead by, since the days that were run in
  that time aren't undone.

The next two sections give the limits of a server that has fallen behind, or whose clock is set back.

## When the server falls behind

Joining, dispatching, stopping, your home and your trips answer for the clock's day, as if every arrival
had been run at its dawn. A request that finds arrivals due in its game runs them first. But once an arrival in
any game on the server is five seconds late, those five routes refuse in every game, with 503
`catching_up`, until none is. That can happen after an outage, under overload or on a full disk. The
refusal changes nothing, so send the request again, with the same `Idempotency-Key`. Once a full disk has
room again, it can be up to a minute before the arrivals are tried again.

The largest game (32 towns, 12 goods and 200 caravans), with one-second days and every caravan repeating,
caught up after a ten-minute outage in about 4 s, from starting the server to its first answer. It took 3.7 s
on tours of 30 towns, and 4.4 s on five-day trips, of which it had about 20,000 to log. Each was one run
of slow/outage.stet, on four cores.

Your home and your trips agree with every stop, dispatch and leaving from before that day's dawn. So the first
look after a dawn waits until all that the server was saving has been saved, or has failed. It's then for a day
that the clock reached during the request, which on a very slow disk may be over already. Once such a wait has
lasted five seconds, as it does if the disk stalls or gives errors, homes and trips are refused in every game
with `catching_up` until it ends. A full disk doesn't hold that wait up.

Timing can still tell a little:
- A reply is slower if it has arrivals to run. That can tell that caravans in your game reached some town
  at the last dawn or few, and roughly how many. An overloaded server that has to turn requests away, with
  a 503 of another code, is likelier to drop such a reply.
- The first look after a dawn is slower if anything is being saved, in any game.
- Refusals begin five seconds after some caravan on the server was due somewhere, and last longer the more
  there is to run. If none follow an outage, no caravan was due in it, except in its last five seconds.

None of that names a caravan or a town. But if few others are out, it can tell which way yours went, and so
whether a distant price was within your limit.

## When the clock is set back

While the server runs, a step back of up to a minute makes its time stand still, in every game, until
the clock has made it up. It stands at its last reading, and reads the clock ten times a second. So if
the step comes within a tenth of a second after a dawn, the day that stands is the new one only if a
request or an arrival, in any game, made the server look in between.

A standstill is saved. So after a restart, by signal or crash, time goes on standing where it stood. The server
follows the clock back instead:
- after a step of over a minute
- if the clock is over a minute short of the standstill when the server starts
- if it restarts without having saved the step. That can happen if the step came in the last half second before
  it stopped, or while the disk was failing or too slow to save it in time. A step that's made while the server
  is stopped isn't seen at all, though a standstill that had already begun goes on.

Nothing that was saved is then undone, but a home's day goes back, as far as the game's latest arrival anywhere,
and so can tell when that was. The home town's own prices are then shown for that earlier day.

That's the one way in which a price, a finished trip or a `back_by` that you were shown can turn out untrue. If
the server follows the clock back to before a dawn, as when it crashes and starts with its clock set back, anyone
can act before that dawn again, unless the game's arrivals of that day or a later one were saved.

## Data from earlier versions

The server opens all that its earlier versions saved.
- A game that was saved before there were invitations is open to anyone.
- A game that was saved with names that can't be read can still be played.
- Caravans and trips that were saved before there were repeats are shown as they were.
- A caravan that was saved before there was `back_by` shows one too. A town that it had already dropped counts
  until it's next in your home town.

## What's proved, and what's only tested

`stet prove` checks the proofs, and `stet test --scripts` runs the tests.

### Proved

These hold for every input to the game's rules. The code around those rules is covered under "Only tested".

- **News keeps to the roads.** No caravan decides by a report, and no home shows one, sooner than it could have
  come by road. A report begins in its own town with that day's true prices, and reaches another town only with a
  caravan. A caravan hears it only in a town that it has come to, or by passing another on a road where some
  caravan has it. A town tells its news only when one of its own caravans is there.
- **Older news never wins.** No town, and no caravan during a trip, forgets a report or replaces it with any but
  a newer one of the same market.
- **A dispatch does what it says.** The caravan gets just what was named, and its owner pays just its purse and
  cargo. Once it has been read, a game refuses it only if it's overloaded, or its owner hasn't joined, can't afford
  it or has five out, and then it costs nothing.
- **A caravan keeps its limits.** It never exceeds its load, buys more than was ordered, or trades a unit outside
  its price limit. It keeps to the host's roads, and ends a trip only at home, and only once.
- **`back_by` is met.** It begins as the days through all the towns and home, it never gets later, and the trip
  ends by then.
- **Repeats keep their terms.** A further trip has the same orders and no more than the first purse, and takes
  nothing from home. A caravan never goes out again while a stop is waiting for it. One that's known not to be
  stopped goes on until it has finished or given up.
- **A stop works only on your own repeating caravan.** If that has set out, nothing on the roads changes. If not,
  you get back just its purse and cargo.
- **Prices follow stocks.** A caravan trades at that day's prices. Within a visit, each unit moves the stock by one
  and the price by one step, and is paid for at its own price, so buying and selling straight back gains nothing. On
  a day when no caravan is there, a stock only recovers toward the usual.
- **Days run in order,** none before its dawn, and none with an arrival is passed over. Once a member is noted as
  having left, their games run up to that day, and no further until they've been taken out.
- **Coins and goods add up.** From a new game on, what a merchant has at home and has sent out is what they began
  with and what their finished trips' logs say that they gained. All are whole numbers, and never negative.
- **Nobody acts for another.** No route or job lets anyone else spend a member's coins or goods before they've
  left, or note them as having left. Only a host ends a game, and nobody changes its settings.
- **An invitation admits one merchant.** A game with invitations gets as many different codes as were asked for, and
  lists them only for its host. It admits a newcomer just if it has room and they bring an unused code, which is
  then used up for good.
- **Replies tell nothing of what's far away.** A join, dispatch, stop, home or list of trips is answered only once
  the game's due arrivals have been run, and a refusal for a late arrival is the same in every game. Any other reply
  depends only on the settings, the map, the number of merchants, your home town, your own coins, goods, orders and
  `back_by`, your quota, whether your code is good, and the saved logs. A day changes none of what you may know
  unless a caravan comes to your town. A game's page depends only on its settings and its map.

That last proof, in src/privacy.stet, doesn't cover how long a reply takes, a request that fails with a bug, or a
clock that's set back to before a day that was already run.

### Checked on every change that's saved

A change that would break one of these is refused. For a game that was saved before goods were counted, the first
takes the place of the proof that coins and goods add up.

- Each merchant's coins, at home and sent out, equal their starting coins and their profit, and their
  goods have changed only by what their caravans traded.
- The count that limits a merchant to five caravans is the number that they have out.
- A caravan that's been stopped stays stopped and starts no other trip, and one that's gone stays gone.
- In a game with invitations, one code is used up for each newcomer, and none is added.
- A trip's log is filed under its owner and never edited, and a member's quotas of games are kept.

### Only tested

Random games are compared with a slow model of the rules. Other tests run the whole server on a simulated
network, disk and clock, and a script plays the largest game on the built program.

- **The server around the rules.** It hands them the real caller, time and request, reads every well-formed
  dispatch, saves what they decide, and shows the right names and numbers. It refuses names that can't be read.
- **Travel and news.** The ways that caravans take are the quickest, and every caravan does come back. News is
  passed on whenever it should be, and in the right order when several caravans meet on one road.
- **Trading.** Caravans choose the right fallback, and trade in the right market and in the right order on a tie. A
  market begins with the host's numbers, and keeps a visit's trades and nothing else.
- **`back_by` and repeats.** `back_by` comes down as far as it should, and holds through a crash. A further trip has
  the right day and purse, ignores the right reports, and counts trips without a profit correctly. Stopping one
  caravan ends no other.
- **Failures.** Crashes, outages, retries and requests at the same time lose nothing and repeat nothing. They never
  let an invitation work twice, a trip be paid or logged twice, or a stop refund twice.
- **Dawns.** A home or a list of trips is for the clock's day, and may be worked out from a dawn that hasn't been
  saved yet. It still stands later, whatever a rival sent just before that dawn, and however slow the disk.
- **Falling behind.** Refusals come when an arrival is five seconds late, or a read has waited that long for the disk.
- **The clock.** Time stands still through a small step back, even with restarts, so it never goes back to before a
  day that was already run. That's tested on a simulated clock only.
- **Leaving.** Deleting an account notes when the member left, and the note is kept until they've been taken out.
  Leaving has the same effect on a game with outages as without.
- **The rest of privacy.** Your list of trips leaves out other merchants' logs, and listing and ending games give
  away nothing of what's far away. Every route is tried on three pairs of games, and the replies of play on random
  pairs too.
- **Data from earlier versions** behaves as it's described above.
