# Errands and Pocket Cash

This is an HTTP service that dispatches motorcycle errands, and follows the cash in each rider's
pocket.

Riders in Bandung often pay for a customer's food themselves, and collect the money at the door. So
the service only offers a purchase to a rider who can front it, and gives cash fares to those who
are running low. At the end of a shift, the cashier gets a settlement that accounts for every
rupiah. If a customer refuses or cancels what a rider has already paid for, the office owes the
rider that bill.

## Running it

    stet build
    ADMIN_NAME=admin ADMIN_PASSWORD='a long password' tmp/main

The server listens on 127.0.0.1:8080, and saves its data in data/. `HOST`, `PORT` and `DATA` change
those, and `HOSTS` lists the names that it answers to.

### An ordinary day

Run these in a second shell, with bash, curl and jq. The comment under a command is what it prints.

First, Asep joins, and the admin makes him a rider. The admin also does the office's work here.

```sh
url=127.0.0.1:8080
post() { curl -s "$url$2" -H "Authorization: Bearer $1" --json "${3:-"{}"}" "${@:4}"; }

office=$(curl -s $url/login --json '{"name":"admin","password":"a long password"}' | jq -r .token)
joined=$(curl -s $url/join --json '{"name":"asep","password":"jalan braga 99"}')
asep=$(jq -r .token <<<"$joined")
asep_id=$(jq -r .id <<<"$joined")
post $office /members/$asep_id/role '{"role":"rider"}' -X PUT | jq -c '{name, role}'
# {"name":"asep","role":"rider"}
```

He opens a shift with Rp 100,000. The office enters an order for a lunch that may cost up to 70,000,
with a fee of 9,000. He asks for work, is offered the lunch, and accepts it.

```sh
post $asep /shift '{"starting_cash":100000}' | jq -c '{cash}'
# {"cash":100000}

lunch='{"kind":"purchase","budget":70000,"fee":9000,
  "pickup":"Batagor, Jl. Veteran 25","dropoff":"Jl. Dago 120","details":"2 portions"}'
post $office /orders "$lunch" | jq -c '{status, budget, fee}'
# {"status":"waiting","budget":70000,"fee":9000}

job=$(post $asep /shift/ask | jq -r .offer.id)
post $asep /jobs/$job/accept | jq -c '{status, pickup}'
# {"status":"accepted","pickup":"Batagor, Jl. Veteran 25"}
```

He pays 62,500 at the shop, and collects that and his fee at the door. He then counts his cash and
closes the shift. His count is just what the books expect.

```sh
post $asep /jobs/$job/buy '{"paid":62500}' | jq -c '{status, to_collect}'
# {"status":"bought","to_collect":71500}

post $asep /jobs/$job/deliver | jq -c '{status}'
# {"status":"delivered"}

post $asep /shift/close '{"counted_cash":109000}' |
  jq -c '{fronted, bills_collected, cash_fees, expected_cash, difference}'
# {"fronted":62500,"bills_collected":62500,"cash_fees":9000,"expected_cash":109000,"difference":0}
```

### A refusal that's repaid

In his next shift Asep buys the same lunch, but the customer refuses it. His settlement still adds
up, and shows what he's owed.

```sh
post $asep /shift '{"starting_cash":109000}' >/dev/null
post $office /orders "$lunch" >/dev/null
job=$(post $asep /shift/ask | jq -r .offer.id)
post $asep /jobs/$job/accept >/dev/null
post $asep /jobs/$job/buy '{"paid":62500}' >/dev/null

post $asep /jobs/$job/refuse | jq -c '{status}'
# {"status":"abandoned"}

post $asep /shift/close '{"counted_cash":46500}' | jq -c '{lost, difference, owed_at_closing}'
# {"lost":62500,"difference":0,"owed_at_closing":62500}
```

The office approves the repayment, records a payout, and hands him the money. Once he confirms that
he has it, he's owed nothing.

```sh
post $office /repayments/$job/approve '{"amount":62500}' | jq -c '{status, amount}'
# {"status":"approved","amount":62500}

payout=$(post $office /payouts '{"rider_id":"'$asep_id'","amount":62500}' | jq -r .id)
post $asep /payouts/$payout/receive | jq -c '{status, amount}'
# {"status":"received","amount":62500}

curl -s $url/me/repayments -H "Authorization: Bearer $asep" | jq -c '{owed}'
# {"owed":0}
```

## How it works

**Roles.** Anyone may join, as a `newcomer`. The admin then makes them a `rider`, a `clerk`, a
`cashier` or an `admin`, each of which includes the ones before it. Clerks enter orders, and
cashiers look after the money.

**Orders.** An order is a *fare*, a *parcel* or a *purchase*, and has a *fee* for its rider. The
customer pays the fee in cash at the door, or for a fare or a parcel may have prepaid it to the
office. A purchase also has a *budget*. What the rider really pays at the shop is its *bill*. An
order that a rider holds is one of their *jobs*.

**Shifts.** A rider opens a shift by declaring their cash. From then on, each movement of that cash
is a line in the shift's *cash book*. A purchase's budget is *committed* from the moment that it's
offered until the bill is paid, and the rest of the rider's cash is *free*. Closing the shift gives
a *settlement*, which compares the books with what the rider counted.

**Offers.** A rider asks for work, and is offered the oldest order that their free cash covers. Cash
fares are the exception. A rider with less than Rp 50,000 free is *low*, and gets those first, since
they put cash in the pocket.

**Repayments.** A purchase that's refused or canceled once it's paid for is *abandoned*, and its
bill becomes a *repayment* that the office owes the rider. A cashier has to approve it.

**Payouts.** A rider's *balance* is their approved repayments and their prepaid fees. A cashier
records a *payout* each time that they hand some of it over. The money only counts in the rider's
cash once they *receive* it, by confirming that they have it.

## Reference

### Requests

Amounts are whole rupiah. An error has an `error` code and a `message`. To make a write safe to
retry, send an `Idempotency-Key` header. A list takes `limit`, and `from`, which is the `next` of
the page before. Any other `from` gets the first page.

A body field or a query parameter that a route doesn't take is 400, even in a read, and changes
nothing. A write that needs no fields takes no body, or `{}`. The health check, joining, logging in
and out, and changing a password may ignore what they don't take. A null for `in_starting_cash`, a
`note` or a new order's `budget` counts as leaving it out.

A stranger gets 401, and someone without the role gets 403, before any 400. Stray input is 400
before any 404 or 409.

### Routes

| Who | Route | What it does |
|-|-|-|
| anyone | `POST /join`, `/login` | Takes `name` and `password`, and returns a bearer `token` |
| member | `GET /me`, `POST /logout` | Shows who is signed in, or ends the session |
| | `POST /password` | Takes `old_password` and `new_password`, and returns a new `token` |
| rider | `POST /shift` | Opens a shift with `starting_cash` |
| | `GET /shift` | Shows `cash`, `committed`, `free_cash` and the `jobs` in hand |
| | `POST /shift/add-cash`, `/shift/spend-cash` | Records an `amount` of their own money, as for fuel, with an optional `note` |
| | `POST /shift/ask` | Returns an `offer`, or null. Ask again within a minute to count as waiting |
| | `POST /jobs/:id/accept` | Takes the offer. It lapses after a minute |
| | `POST /jobs/:id/give-back` | Declines an offer, or returns a job for which nothing was bought. May need `nothing_bought` |
| | `POST /jobs/:id/buy` | Records what was `paid` at the shop, with an optional `over_budget` |
| | `POST /jobs/:id/correct-bill` | Takes the same, and replaces the bill |
| | `POST /jobs/:id/deliver` | Ends the job, with its `to_collect` paid at the door |
| | `POST /jobs/:id/refuse` | Ends a job that the customer refused |
| | `POST /shift/close` | Takes `counted_cash`, and returns the settlement |
| | `GET /me/repayments` | Lists their repayments, and the total that's `owed` |
| | `POST /repayments/:id/receive` | Confirms that they have the money for an approved one that isn't in a payout. May need `in_starting_cash` |
| | `GET /me/payouts` | Lists their payouts, latest first |
| | `POST /payouts/:id/receive` | Confirms that they have the money for one. May need `in_starting_cash` |
| its rider, cashier | `GET /settlements/:id` | Shows a closed shift's settlement |
| | `GET /shifts/:id/cash-book` | Lists each movement of a shift's cash |
| | `GET /balances/:rider_id` | Shows `fees`, `repayments`, `payable` and `unconfirmed` |
| | `GET /payouts/:id` | Shows a payout |
| clerk | `POST /orders` | Takes `kind` (`fare`, `parcel` or `purchase`), `fee`, `pickup`, `dropoff` and optional `details`. A purchase needs a `budget`. The others may have `"payment":"prepaid"` |
| | `GET /orders?status=waiting`, `/orders/:id` | Lists or shows orders |
| | `POST /orders/:id/amend` | Changes any of `fee`, `budget`, `payment`, `pickup`, `dropoff` and `details` |
| | `POST /orders/:id/cancel` | Cancels one |
| cashier | `GET /shifts`, `/settlements` | Lists the open shifts, or the settlements from the latest back |
| | `GET /repayments?status=pending` | Lists those that are `pending`, `approved` or `received`, each with its order's `budget` |
| | `POST /repayments/:id/approve` | Approves one, in full. Its id is its order's. Takes an optional `amount`, which can't be null |
| | `GET /balances` | Lists those with something payable or unconfirmed, oldest account first |
| | `POST /payouts` | Records handing an `amount` to `rider_id` |
| | `POST /payouts/:id/void` | Undoes one that's still `paid` |
| | `GET /payouts` | Lists them, latest first, with a `total`. Takes any of `rider_id`, `paid_by`, `status` and `date` |
| admin | `GET /members`, `PUT /members/:id/role` | Lists members, or gives one a `role` |

### An order's steps

An order is `waiting`, `offered`, `accepted`, `bought` if it's a purchase, and then `delivered`. A
purchase that's canceled or refused once it's paid for is `abandoned`. Other orders end as
`canceled` or `refused`.

A purchase that's canceled while its rider may be at the till is `recalled`. They either report what
they had paid with `buy`, and are owed that, or give it back with `{"nothing_bought":true}`. Giving
it back without that is 409 `ambiguous_give_back`. Any other give-back may send that field, but
needn't. `false` or null is always 400.

### Who gets what

"Oldest" means entered first. An order that's given back, or whose offer lapses, keeps its place in
the queue. That rider has *passed it up*, and isn't offered it again for ten minutes.

For a cash fare's first two minutes, a rider who isn't low only gets it if there's nothing else for
them, and it isn't being kept. It's kept while a rider who is low is waiting for work, and hasn't
passed it up.

A rider who holds a fare, cash or prepaid, isn't offered another, and none is kept for them. They
still get parcels and purchases.

### Amendments

A clerk can amend an order that's `waiting`, even after it was given back, or `offered`. Amending
any other is 409 `wrong_status`. So is changing the `fee`, `budget` or `payment` of one that's
`offered`, since its rider has been promised those. Try again if they give it back or the offer
lapses.

Each field has the same limits as in a new order, and one that's left out stays as it is. Sending
`kind`, an unknown field or none at all is 400. The order keeps its id, its `placed_at` and its
place, even in a full queue, and a rider who passed it up still waits out their ten minutes.

### Bills

A bill over the budget is 409 `over_budget`, unless it's sent with `"over_budget":true`. Then it may
be up to the budget plus the rider's free cash (409 `not_enough_cash`), and it's collected or owed
in full. The budget doesn't change.

Its rider can correct a bill while the purchase is `bought`, or `abandoned` with its repayment
`pending` (409 `wrong_status`). A correction that's over the budget needs the flag again.
- While its shift is open, an increase has to fit in the rider's free cash, so they may have to add
  cash first. The cash book gets a `fronted` line for any difference.
- Once that shift has closed, a correction needs no cash. The order's `paid`, the repayment and
  `owed` follow it, but no settlement, cash book or recorded cash does, even in a later shift.

### Repayments

A repayment is `pending`, `approved` and then `received`. Its `first_amount` is the bill at the
moment that it became owed. The cashier should ask for the shop's receipt if its `amount` is over
its `first_amount` or its `budget`, or its `cause` is `reported_after_cancel`. They should approve
it with the `amount` that they saw, which is 409 `amount_changed` if the rider has since corrected
it.

If it was approved before the rider's open shift began, they have to receive it with
`in_starting_cash` (409 `ambiguous_receipt`). With `true` their cash stays as it is, and with
`false` it's added. For any other, `true` is 409 `not_in_starting_cash`. Otherwise, neither
`approve` nor `receive` needs a body.

### Balances and payouts

A balance's `payable` is the prepaid `fees` of the rider's closed shifts and their approved
`repayments`, less what's in payouts that aren't voided. `unconfirmed` is the sum of their payouts
that are still `paid`.

**Cashiers should record each handover as a payout, whoever approved.** Record it first, and hand
the money over once that has succeeded. A second cashier then can't pay it again.

A payout goes to whole repayments, oldest order first, and then to fees. The refusals, in order, are
404 for an unknown member, 403 `own_payout`, 409 `more_than_payable` and 409 `splits_repayment`. It
starts as `paid`, which doesn't change the rider's cash or `owed`, and can end once (409
`wrong_status`):
- It's `voided` by the cashier who paid or an admin, but never by its rider (403). What it covered
  is payable again.
- It's `received` by its rider, even one who has lost their role. Its repayments are received with
  it, and not by themselves (409 `in_payout`). `in_starting_cash` works as for a repayment, but goes
  by when the payout was recorded. A shift that it's added to gets a `repaid` line for each
  repayment, and then a `fees_paid` line for any fees.

To count the drawer, ask `GET /payouts` for a `date`, such as 2027-01-08, which is the day of
`paid_at` in Bandung (UTC+7). `total` sums the matches on all pages, apart from voided ones. A bad
or blank date or status is 400, and so is a `rider_id` or `paid_by` that's blank or isn't a member's
id.

### Settlements

A settlement counts each bill as it was at closing, and adds up like this:

    expected_cash = starting_cash + added - spent - fronted + bills_collected + cash_fees + repaid
                    + fees_paid
    fronted       = bills_collected + lost
    difference    = counted_cash - expected_cash

`fees_paid` is the earlier fees that payouts added to the shift's cash. Two more lines show what the
office has of the rider's. `prepaid_fees` is for that shift alone. `owed_at_closing` counts only
repayments, including those from earlier shifts, so don't total it across settlements.

### Upgrading

Take a backup first: stop the server, and copy its data folder. An earlier version may not be able
to open the data again once this one has used it.
- If your version has no payouts, first have riders receive the repayments that they've already been
  handed, or those will show as payable, and could be paid twice. The fees of shifts that it closed
  were paid by hand, and don't count in a balance.
- If your version has no `first_amount`, each repayment gets its amount at the upgrade for that.

## Limits

**Sizes**
- An amount that's sent is at most a billion rupiah. A budget or a payout is at least 1.
- An address has up to 300 characters, an order's details 1,000, and a rider's note 200.
- A page has 50 rows, unless `limit` asks for another number, from 1 to 200.
- A rider holds at most 10 jobs (409 `hands_full`), and at most 10,000 orders wait before a new one
  is refused (409 `queue_full`).
- A rider can't add or spend cash of their own once the cash book has 10,000 lines (409
  `book_full`). The lines for orders, corrections, repayments and payouts are never refused.
- The server keeps all of its history in memory, and doesn't limit a rider's shifts. A full cash
  book takes about 10 MB.

**Time**
- An `Idempotency-Key` lasts a day. A write that's sent again after that is done again.
- Time limits go by the clock, as do `placed_at`, a payout's `date` and the list of settlements.
  Setting it back makes an offer's minute, a pass's ten and a cash fare's first two last longer.
  Until those two end, a rider who isn't low may get a newer order first, even a cash fare whose own
  two minutes are over.
- The queue, the lists of payouts, and whether an approval or a payout came before a shift go by the
  order of the requests, whatever the clock says.

**Mistakes**
- Approving, delivering and receiving can't be undone. A bill can be corrected any number of times
  until then. A cashier can leave a repayment pending, but can't turn it down.
- If a customer pays for a purchase that was just canceled, its rider should correct the bill to 0,
  and record the fee as added cash.
- A payout goes by when it was recorded, even if the money was handed over earlier. **If that money
  started your shift, but the payout was recorded after you opened it, close the shift first, and
  then receive the payout.** Receiving it during that shift would add it to your cash again. This
  happens when a cashier records a payout late, or voids it and enters it again.

**People**
- Clerks are trusted with fees, even if they ride.
- The admin is trusted. One who rides could approve their own repayment, or pay themselves, through
  a second account. Names can look alike, so roles should be given by id.
- Nobody settles for a rider who has vanished, or resets a forgotten password. Their shift stays on
  the cashier's list of open ones, and a clerk can cancel its orders and enter them again. An
  accepted purchase then stays `recalled`.

## What's proved, and what isn't

The brief, SPEC.md, makes three promises. The compiler proves each of them:

1. **A rider is never offered a purchase larger than their recorded cash, minus what they have
   already committed.** No route can save such an offer.
2. **Every settlement adds up to the rupiah.** It meets the three sums above, and its amounts are
   the ones recorded for its shift, which never changes once it's closed.
3. **An order canceled after purchase always leaves the rider owed the full amount.** A bought
   purchase can always be canceled, and its rider then has a repayment for exactly its bill. If the
   cancellation gets there first, they can still report the bill, and are owed that.

That a reply shows what was saved is only tested, as is signing in.

The service has only the rider's word for what's in their pocket, what they paid, and whether a
repayment or a payout was in their starting cash. So the proofs are about what's recorded. They go
by account, not by person, and they trust the store to save and find rows. `stet prove` checks the
proofs, and `stet test` runs the tests. The rest of this page says just what each covers.

### Proved for every route
The server also tests each change against these rules before saving it (src/rules.stet and src/rules/).

**Offers and orders**
- A rider is never offered a purchase whose budget is more than their recorded cash, minus the budgets
  that they've committed and have yet to spend.
- A rider who holds a fare isn't offered another.
- An order starts in the queue, and takes its steps in turn. Only its rider can accept, buy, deliver
  or refuse it.
- An order's kind and `placed_at` never change. Its fee, budget and way of payment only change while
  it's waiting, and its addresses and details while it's waiting or offered. No amendment changes its
  status, its offer or who has passed it up.
- A job never passes straight from one rider to another, and only its rider can put an accepted one
  back in the queue.
- When the office cancels an accepted purchase, it's only recalled. Its rider alone can then end it.

**Bills and repayments**
- A purchase that has been paid for can only end as delivered or abandoned. If it's abandoned, its
  rider has a repayment for exactly its bill, and that's never removed.
- Only its rider can change a bill, and not once it's collected or its repayment is approved. No bill
  or correction uses cash that's committed to other jobs.
- A new repayment's `first_amount` is its bill at that moment, and no `first_amount` ever changes.
- A repayment is approved at most once, by a cashier who isn't its rider. It's received at most once,
  by its rider, after that.
- A repayment or a payout that's received during a shift is added to that shift's cash, and to no
  other's. It can only be left out if the approval or the payout was recorded before that shift began.

**Payouts**
- A payout is made by a cashier who isn't its rider. Its rider, amount and contents never change, and
  it's never removed.
- It ends at most once. Either its rider receives it, or it's voided by the cashier who paid or an
  admin, and never by its rider.
- Its amount is its fees plus whole repayments. Each of those is there once, and was its rider's,
  approved, not received and in no other payout that's still `paid`. They're received with the payout,
  and can't be by themselves unless it's voided.
- A rider earns a shift's prepaid fees when it closes, and at no other time. The fees paid out to them
  are the sum over their payouts that aren't voided. That this is no more than they've earned is
  checked on every change.

**Shifts**
- A shift's cash is the sum of its cash book, and each kind of line adds up to its own total. Only its
  rider's requests add lines, and no line changes.
- A line for an order or a repayment names the right one, and is written with the step that it
  records. An order's lines add up to what was paid, collected and repaid for it during shifts.
- What a shift fronted, collected, lost, earned and was repaid are the sums of its orders and
  repayments. Its `fees_paid` is the sum of the fees in the payouts that were added to it.
- Those sums, of lines and of orders, go by each bill as it was when its shift closed.
- Only its rider can close a shift, and only with no offer or job in hand. Closing records the total of
  the repayments that they have yet to receive, which leaves out any fees that they're owed. After that
  the shift never changes, and gets no more work.

### Proved of single routes and functions
- A settlement meets its three sums, and each of its amounts is the recorded one. A shift with no
  jobs has no money tied up in a purchase.
- `owed` is the sum of the rider's repayments that they haven't received, and `unconfirmed` is the sum
  of their payouts that are still `paid`.
- An amount is saved just as it was sent. That goes for a bill or its correction, for starting cash,
  for cash that's added, spent or counted, for an order's fee and budget, and for a payout and its
  rider.
- An amended order has each field that was sent, and is otherwise as it was. No other order and no
  shift changes, and a refused amendment changes no order at all.
- `give-back` ends a recalled purchase just when its rider sends `nothing_bought`. That no other route
  of theirs ends one without a bill is only tested.
- Correcting a bill once its shift has closed changes no shift and no cash book.
- No route succeeds without passing the check for input that it doesn't take, apart from the health
  check, joining, logging in and out, and changing a password. That this check refuses the right
  names for each route is only tested.
- Only opening a shift, adding or spending cash, buying, correcting a bill, delivering and receiving a
  repayment or a payout can write in a cash book.
- An approval that's sent with an `amount` is for that amount.
- A repayment or a payout that's received with `"in_starting_cash":true` changes no shift and no cash
  book. Any other is added to the rider's open shift, if they have one.
- Making or voiding a payout changes no shift and no repayment.
- Amending, reporting or correcting a bill, and receiving a repayment or a payout are allowed just when
  this page says that they are.
- These are always allowed: canceling or refusing a bought purchase; approving another rider's pending
  repayment, with its amount or none; and closing a shift with no jobs.

The next three are proved of one step in a route. **That the route gives the step the right facts, and
acts on its answer, is only tested.**
- The search for a rider's payable repayments finds exactly those, oldest order first.
- Sharing out a payout gives nothing to fees until it has covered all of the repayments.
- Choosing an offer never picks an order that the rider has just passed up. A rider who is low gets the
  oldest cash fare that they can take, and another doesn't get a fare that's being kept. Otherwise it
  picks something whenever there's work that they can take. Nothing goes ahead of an older order that
  they can take, except a cash fare for a rider who is low, and except that another rider may skip a
  cash fare in its first two minutes. A rider who holds 10 jobs is refused before this step (409
  `hands_full`).

### Only tested
The rest is tested, in part against a plain model and with simulated crashes and disk faults. That
includes:
- **Requests:** signing in, the role that a route needs, reading the body, and refusing an empty
  amendment. Also that a request which is allowed doesn't then panic, and which error a refusal has.
- **Replies:** that they show what was saved or found, and paging.
- **Dispatch:** which orders are waiting, which are cash fares, and who has passed them up; who is low
  and waiting; that ids rise in the order that orders were entered; and the lapse of an offer.
- **Payouts:** telling whether an approval or a payout came before a shift, and that a payout can be
  made or voided whenever it should. Also adding up a balance, who is in the list of balances, and the
  payouts' filters and `total`.
- **Upgrades:** opening an earlier version's data, and the `first_amount` that its repayments get.

### What other riders can tell

A rider's open shift, and a job, a repayment, a payout, a cash book or a settlement, are each found by
a lookup that checks whose it is. It's proved that these give a rider the same row or the same refusal,
whatever other riders have (src/privacy.stet).

**That each route uses those lookups is only tested,** as are lists, balances and the rest of a reply.
src/access.tests plays days that differ in one rider's cash, jobs or payouts, and compares all that each
route sends the others, refusals included.

The rule stops here:
- **Offers show whether someone who is low is waiting,** since a new cash fare is then kept for them.
  They can also show that they've passed it up, or are no longer free for it. They don't show who, or
  how low, though in a small fleet a rider may guess who.
- **Riders share one queue.** One who knows of an order can tell that it has left the queue, or has
  come back, but not who had it.
- **The office sees more, even if they ride.** A clerk sees every order, with its bill and its shift's
  id. A cashier also sees every rider's money.
- **Timing isn't checked.** A reply may take longer when others are busy.
