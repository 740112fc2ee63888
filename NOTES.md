# Notes

## Rules that must always hold
**Offers and orders**

1. I'm never offered a purchase that's larger than my recorded cash, minus what I've already
   committed.
2. I'm never offered a fare while I hold one.
3. A job that I've taken isn't given to another rider while I have it. Its fee, budget and way of
   payment stay as they were when it was offered to me.
4. An amendment changes only the fields that I sent, and a refused one changes nothing. The order keeps
   its place in the queue.

**Cash and settlements**

5. My recorded cash only changes when I say that money has changed hands. A repayment or a payout counts
   once in it, however late I confirm it.
6. No bill or correction uses cash that's committed to another job.
7. My settlement adds up to the rupiah. Only I can close my shift, and after that its settlement never
   changes, even if I correct a bill.
8. Other riders can't see my cash or my jobs. README.md says what offers still show, and what the
   office sees.

**What I'm owed**

9. If an order is canceled or refused after I've paid for it, I'm owed exactly the bill that I last
   reported, until I say that I have it back. Once a purchase that I accepted is canceled, I'm owed
   nothing only if I say that I paid nothing.
10. Only I can correct my bill. I can correct what I'm owed until it's approved, and after that nobody
    can. A repayment's `first_amount` never changes.
11. Nobody is repaid twice, or without the approval of a cashier other than themselves.
12. Nobody pays themselves, and a payout's rider, amount and contents never change.
13. Each rupiah of my prepaid fees that count, and of my approved repayments, is in exactly one place:
    payable, unconfirmed or received.

## Other rules
- A rider has one open shift at a time. It runs until they close it, even past midnight, and can't be
  closed while they have an offer or a job.
- A rider has one offer at a time, and asking again repeats it. Its budget is committed from then on.
- If the server can't save an offer's lapse, as on a full disk, it can be accepted until that's saved.
- A rider holds at most 10 jobs. One who holds several fares in saved data may finish them. That
  includes an offer that was already made, until it lapses.
- An order that's given back, or whose offer lapses, keeps its place in the queue. That rider isn't
  offered it again for ten minutes.
- An offer whose addresses or details are amended stays with its rider, and lapses when it would have.
  They aren't told, but see the change when they next ask, accept or look at their shift.
- Sending a field's present value isn't a change, so it's allowed on an offer too. A null in an
  amendment is 400.
- A fare that's amended to cash counts its first two minutes from when it was placed.
- Those two minutes are a time limit, so setting the clock back makes them longer. Until they end, a
  rider who isn't low may get a newer order first, even a cash fare whose own two minutes are over.
- An amendment replaces the old values, and nothing records them or who made it.
- A read refuses a body's fields, as a write does. A stranger or someone without the role gets 401 or
  403 before any 400, and stray input is 400 before any 404 or 409.
- The one stray field that's let through is `"stet_version":1`, which the JSON library keeps for itself.
- A null for `in_starting_cash`, a `note` or a new order's `budget` counts as leaving it out. A `from`
  that isn't a page's `next` gets the first page.
- A rider can't record spending cash that's committed. They give the purchase back first.
- A rider who lacks the free cash to raise a bill in an open shift (rule 6) can add cash, or correct
  a refused or canceled one once that shift has closed.
- A rider who gives back a purchase that costs too much tells the office. Unless the office cancels
  it, it goes to the next rider.
- A purchase is always paid for in cash at the door, and in full. Anything less is a refusal.
- "The full amount" is the bill, without the fee. Nobody earns a fee for an order that wasn't
  delivered.
- There's no commission. A shift's prepaid fees count in full once it closes, unless a version without
  payouts closed it.
- A payout takes in a repayment of 0 when its turn comes, even if the money has just run out.
- A fare or a parcel that's canceled on the way ends at once, and no longer names its rider. A fee
  that they had collected is recorded as added cash.
- A repayment that's received during a shift adds to that shift's cash, whichever shift lost it,
  unless it was in the starting cash. One that's received between shifts adds to none. One that's
  in the pocket but unconfirmed at closing shows in that settlement's difference.
- Whether an approval came before a shift goes by the order of the two requests, even if the clock was
  set back. One that an earlier version saved goes by its time, and a tie counts as before.
- Payouts go by the order of requests too, both against a shift and in a list. Only `date` goes by the
  clock.
- A payout goes by when it was recorded, even if the money was handed over earlier.
- A cashier who loses that role can no longer void the payouts that they made.
- A shift closes whatever the rider counts, up to a billion. The settlement shows the difference, and
  nobody is charged for it.
- Someone whose role is taken away can't open a shift, ask or accept, and doesn't count as waiting. An
  offer that they had lapses as usual. They can still finish their jobs, settle and be repaid.
- An admin can't change another admin's role, or their own. Accounts and records are never deleted.
- The admin is trusted. Rules 11 and 12 go by account, so one who rides could approve their own
  repayment, or pay themselves, through a second account. Names can look alike, so roles should be
  given by id.
- Nobody settles for a rider who has vanished. The shift stays on the cashier's list of open ones, and
  a clerk can cancel its orders and enter them again. An accepted purchase then stays `recalled`.
- Nobody resets a forgotten password, so that rider's shift is stuck in the same way.
- A rider's shifts aren't limited in number, though a full cash book takes about 10 MB of memory.
- At most 10,000 orders wait before a new one is refused. A rider can't add lines of their own to a
  cash book that has 10,000. An order's or a payout's lines aren't limited, and nor is the number of
  corrections.
- An address has up to 300 characters, an order's details 1,000, and a rider's note 200.
