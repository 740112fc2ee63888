# Notes

## Rules that must always hold
**Offers and orders**

1. I'm never offered a purchase that's larger than my recorded cash, minus what I've already
   committed.
2. I'm never offered a fare while I hold one.
3. A job that I've taken isn't given to another rider while I have it. Its fee, budget and way of
   payment stay as they were when it was offered to me.
4. An amendment changes only the fields that I sent, and a refused one changes nothing. The order keeps
   its place in the queue.

**Cash and settlements**

5. My recorded cash only changes when I say that money has changed hands. A repayment or a payout counts
   once in it, however late I confirm it.
6. No bill or correction uses cash that's committed to another job.
7. My settlement adds up to the rupiah. Only I can close my shift, and after that its settlement never
   changes, even if I correct a bill.
8. Other riders can't see my cash or my jobs. README.md says what offers still show, and what the
   office sees.

**What I'm owed**

9. If an order is canceled or refused after I've paid for it, I'm owed exactly the bill that I last
   reported, until I say that I have it back. Once a purchase that I accepted is canceled, I'm owed
   nothing only if I say that I paid nothing.
10. Only I can correct my bill. I can correct what I'm owed until it's approved, and after that nobody
    can. A repayment's `first_amount` never changes.
11. Nobody is repaid twice, or without the approval of a cashier other than themselves.
12. Nobody pays themselves, and a payout's rider, amount and contents never change.
13. Each rupiah of my prepaid fees that count, and of my approved repayments, is in exactly one place:
    payable, unconfirmed or received.

## Other rules
README.md gives most of the rules. These are the ones that it leaves out.

**Shifts and cash**
- A rider has one open shift at a time. It runs until they close it, even past midnight.
- A shift closes whatever the rider counts, and nobody is charged for the difference.
- A rider can't record spending cash that's committed. They give the purchase back first.
- A repayment that's received during a shift adds to that shift's cash, whichever shift lost it. One
  that's received between shifts adds to none. One that's in the pocket but unconfirmed at closing shows
  in that settlement's difference.

**Offers and jobs**
- A rider has one offer at a time, and asking again repeats it.
- If the server can't save an offer's lapse, as on a full disk, it can be accepted until that's saved.
- A rider who gives back a purchase that costs too much tells the office. Unless the office cancels
  it, it goes to the next rider.
- A purchase is always paid for in full at the door. Anything less is a refusal.
- A fare or a parcel that's canceled on the way ends at once, and no longer names its rider. A fee
  that they had collected is recorded as added cash.

**Amendments**
- An offer whose addresses or details are amended stays with its rider, and lapses when it would have.
  They aren't told, but see the change when they next ask, accept or look at their shift.
- Sending a field's present value isn't a change, so it's allowed on an offer too. A null is 400.
- A fare that's amended to cash counts its first two minutes from when it was placed.
- An amendment replaces the old values, and nothing records them or who made it.

**Fees and payouts**
- "The full amount" is the bill, without the fee. Nobody earns a fee for an order that wasn't
  delivered, and there's no commission on one that was.
- A payout takes in a repayment of 0 when its turn comes, even if the money has just run out.

**Roles**
- Someone whose role is taken away can't open a shift, ask or accept, and doesn't count as waiting. An
  offer that they had lapses as usual. They can still finish their jobs, settle and be repaid.
- A cashier who loses that role can no longer void the payouts that they made.
- An admin can't change another admin's role, or their own. Accounts and records are never deleted.

**Requests**
- The one stray field that's let through is `"stet_version":1`, which the JSON library keeps for itself.

**Data from earlier versions**
- A rider who holds several fares may finish them. That includes an offer that was already made, until
  it lapses.
- An approval that has only its time goes by that to say whether it came before a shift, and a tie counts
  as before.
