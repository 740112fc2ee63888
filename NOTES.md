# Notes

## Open questions
- **What if the shop charges more than the customer agreed to?** A purchase has a budget, which is
  what the rider commits. The rider may pay that or less. If it costs more, they give the job back
  without buying, and the office enters a new order.
- **Is the delivery fee part of "the full amount"?** It's taken to mean all that the rider paid the
  shop. Nobody earns a fee for an order that wasn't delivered.
- **Does the office take a commission?** The spec names none. The pocket is the rider's own money,
  and they keep every fee. A settlement shows the fees that customers paid to the office instead,
  but paying those out is left to the office.
- **How little is "running low"?** Less than Rp 50,000 that isn't committed.

## Rules that must always hold
1. I'm never offered a purchase that's larger than my recorded cash, minus what I've already
   committed.
2. My settlement adds up to the rupiah, and doesn't change once my shift is closed.
3. If an order is canceled or refused after I've paid for it, I'm owed all that I paid, until I say
   that I have it back.
4. Nobody is repaid twice, or without the approval of a cashier other than themselves.
5. A job that I've taken isn't given to another rider while I have it.
6. My recorded cash only changes when I say that money has changed hands.
7. Other riders can't see my cash or my jobs.
