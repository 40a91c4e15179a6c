# Notes

## Rules that must always hold
"I" is an order's customer.

1. **Production.** Nothing is sewn on my garments until every placement has passed the shop checks in its own hoop, I've approved that look and price, and each placement has an operator's approved trial of those stitches on that fabric in that hoop. So a design that exceeds its hoop never reaches production.
2. **Price.** I pay one price, which I approved, for the exact stitches of all of that revision's placements.
3. **Approval.** Nobody approves in my place.
4. **Saying no.** A request that says no never sends an order to production, and nothing is sewn on an approval that was taken back before the release.
5. **Kept trials.** A change of thread color alone needs my approval again. Neither that nor a change to another placement costs a placement its approved trial, unless that same sewing was rejected.
6. **Outdated orders.** No approval is given, and nothing is released, while an order is outdated. An order that's listed as `ready` is one that an operator can release at that moment.
7. **History.** A revision doesn't change once it's submitted, except in its verdicts, and an order doesn't change once it's in production.
8. **Transfers.** Only a designer changes whose order it is, and never to an owner, a designer or an operator. A transfer changes no design, no price and no other order.
9. **Privacy.** No other customer sees my order, or the name or note on my verdict.
10. **Owners.** A dismissed owner can do no more than any customer, and a dismissal never leaves the shop without an owner.

## Other rules
### Designs and shop checks
- Each placement has at least one stitch. Together they have at most 500,000 commands and 500 threads, and take at most 16 MiB. Positions are within 1,000 mm of the center. Comments and spacing aren't kept.
- Comments and blank lines may come before the first `place`. The spaces around a `place` line's hoop are dropped, and those inside it count, so that line can't name a hoop whose name begins or ends with a space.
- The owner enters the limits and the prices, and the service has none of its own. Nobody can waive a shop check, so to allow more, the owner changes the fabric's limits.
- A measurement that's exactly at its limit passes. A revision that fails a check is saved, and can be looked at, but not approved.
- Sewing time counts a jump as a stitch, and adds 5 seconds for each trim and 20 for each thread, including the first. Each placement's time is rounded up to a second, and a revision's is the sum of those, with nothing added for changing hoops.
- A crowded patch includes its left and bottom edges, and not the other two. Those that are counted don't overlap, they include the fullest of all, and every other crowded patch overlaps one of them. A report lists the 20 worst that were counted, and the 20 longest stitches.
- Nothing says where on the garment a placement goes, so nothing checks whether two overlap.
- A revision is priced at the rates of the moment when it's saved, and later rates don't change it. Half a cent rounds up. Prices have no currency and no tax.
- Even a looser limit on an order's fabric or hoop outdates it. A change of prices doesn't.
- An empty `hoop=` or `placement=` in an address counts as given, so the first gets 400 and the second 404.

### Verdicts
- The customer or an operator may reject a revision at any time before production, even one that's been approved. The rejection replaces that approval, leaves the other verdicts as they are, and stands until the next revision, which asks again. Once one placement is rejected, the others can still be rejected, but not approved.
- A rejection of an earlier revision takes back only the approval that the named step has there. So it gets 409 `superseded` if that step was pending or rejected there, even if the next revision gave it the trial of a twin, which is another placement of the same sewing. It also does if the latest revision has only a twin's trial.
- In data from before decisions recorded their placement, twins' trials with the same operator, note and millisecond count as one.
- A trial's `placement` is looked up in the revision that its address names, before the stage is. So a wrong name gets 400 even if that revision has been superseded.
- Adding or removing a change of thread, or putting one elsewhere, needs a new trial, even between two threads of one color.

### Transferring an order
- A transfer is refused for its caller first (403), then its order (404), its body or a name that's staff's (400) and its stage (409). Naming the customer that an order already has gets 200, even if they're staff or it's in production.
- Nothing records the transfer itself.

### Accounts and staff
- Anyone may make an account, and is a customer until an owner appoints them. An owner can design or operate only once they're appointed to, which they can do themselves.
- A name can't look like an email address, with an @ after its first character, since nothing checks whose address it is. Anyone who already has such an account has to join again to be given an order or a duty.
- Whoever is dismissed keeps their password, their sessions and any order that's theirs, and can be given a duty like any customer. What they did still stands, including whom an owner appointed.
- If `OWNER_NAME` is new, but it or `OWNER_PASSWORD` can't be used, a shop that has accounts starts without that owner, and its log has a warning.
- If `OWNER_NAME` isn't set, or named no account at the start, any owner can dismiss any other.
- Accounts and orders can't be removed, and a forgotten password can't be reset.
