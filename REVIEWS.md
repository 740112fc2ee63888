# Reviews

## 2027-01-08, of 64434b3
**No bug was found.**

### What I tried
All of it was over HTTP, against the built program.
- About 90,000 random steps by six riders, two of them cashiers, against a model of my own. It checked
  offers, amendments, cash, balances, payouts, settlements and paged lists, with repeated
  `Idempotency-Key`s and about 100 kills.
- 200 rounds of races: amending against asking and amending, buying against canceling, correcting
  against approving, two cashiers paying while the rider receives, and voiding against receiving.
  Then eight callers who retried through six kills.
- Odd bodies, numbers, texts, dates and cursors. Strangers, newcomers, other riders and a demoted
  cashier on money that isn't theirs.
- By the real clock: an offer's minute, also across a restart, a kept fare, and a pass's ten minutes.
- A full queue of the longest orders (9 ms to ask, 110 MB), and a payout of 10,000 repayments (0.3 s
  to receive).
- An upgrade from the version without payouts, a restored backup, a journal that's cut short, a limit
  on file size, and a second server on the same data.

I didn't try setting the clock back, or midnight in Bandung.

### For the owner to decide
Each of these was seen, and could hurt someone. All but the last follow README.md or NOTES.md.

1. **A mistyped bill can become final before its rider notices.** Budi opens with 100,000, pays 62,500,
   reports 6,250, and is refused at the door. Closing with 37,500 shows a difference of -56,250, but by
   then `correct-bill` is 409, and so is approving 62,500. He's owed 6,250 for good. A cashier's quick
   approval does the same during the shift. Should the office be able to mend a bill?
2. **A payout that's entered again counts twice.** Budi is paid 62,500, and opens with 100,000, which
   includes it. The cashier voids the payout and records it again. `"in_starting_cash":true` is now 409,
   and a plain `receive` adds it to his cash. He was then offered a purchase of 150,000 with 100,000 in
   his pocket, and closed 62,500 short. Only README.md tells him to close the shift first. Should his
   word be taken?
3. **An offer can become another job, at the old price.** Asep is offered a purchase with a budget of
   50,000 and a fee of 9,000. Amending its budget is 409, but `{"dropoff":"Garut","details":"10 portions"}`
   is 200, and his accept then succeeds. He first sees the change in its reply, and can still give it
   back. This goes with the open question in NOTES.md.
4. **A clerk who rides can raise their own pay, and nothing records it.** Dewi amends a cash parcel for
   9,000 with `{"payment":"prepaid","fee":90000}`, takes it, delivers it and closes. She has 90,000
   payable, and the order shows neither its old terms nor who changed them. Every cashier is a clerk too.
5. **A false bill can't be turned down.** A rider declared a billion, and reported that as the bill for a
   budget of 1,000. It's in `owed` for good, even if it's left pending. Once it's approved by mistake,
   that can't be undone, and paying their 9,000 of real fees is 409 `splits_repayment`.
6. **A wrong tap on `deliver` is final.** If the customer then won't pay, `refuse` is 409. The bill counts
   as collected, and the rider is owed nothing.
7. **A prepaid fare that's canceled on the way earns nothing,** and no longer names its rider. Their
   `deliver` is 404.
8. **Nobody can be removed as an admin** (403 `outranked`), or end a vanished rider's `recalled` purchase.
9. **A misnamed filter gives the total of all time.** `GET /payouts?day=2027-01-07` is 200, with the
   payouts of the 8th in its `total`. `paid_by` with a cashier's name in place of their id is 200 with a
   `total` of 0. Either could mislead someone who is counting the drawer.
