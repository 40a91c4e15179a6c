# Notes

## Open questions about the spec
- **Should the server also refuse to start if a new owner can't be made?** The ticket stops it only for an `OWNER_NAME` that names someone else's account. If the name is new, but it or `OWNER_PASSWORD` can't be used, a shop that has accounts still starts without that owner, and only its log warns.
- **Should a late rejection reach a placement that was never tried itself?** Say that `left` is approved and its twin `right` is pending, and the next revision gives both the trial of `left`. A rejection of the earlier `right` takes back no approval, so today it gets 409, and the operator has to reject the latest.

## Rules that must always hold
1. A design that exceeds its hoop never reaches production.
2. Nothing is sewn on my garments until every placement has passed the shop checks in its own hoop, I've approved that look and price, and each placement has an operator's approved trial of those stitches on that fabric in that hoop.
3. A change of thread color alone needs the customer again, but no new trial.
4. I pay one price, which I approved, for the exact stitches of all of that revision's placements.
5. Nobody approves in my place, and no other customer sees my order.
6. A revision doesn't change once it's submitted, and an order doesn't change once it's in production.
7. A request that says no never sends an order to production.
8. No approval is given, and nothing is released, while an order is outdated.
9. An order that's listed as `ready` is one that an operator can release at that moment.
10. Changing one placement never costs another its approved trial, unless that same sewing was rejected.
11. Only a designer changes whose order it is, and never to an owner, a designer or an operator.
12. A move changes no design, no price and no other order.
13. Nothing is sewn on an approval that was taken back before the release.
14. No customer sees the name or note on another customer's verdict.
15. A dismissed owner can do no more than any customer, and a dismissal never leaves the shop without an owner.

## Other rules
- The shop checks are automatic, and nobody can waive one. To allow more, the owner changes the fabric's limits.
- The owner enters the limits and the prices, and the service has none of its own.
- Positions are from the center of a rectangular hoop, so a small design that's far off center exceeds it.
- A revision is compared only with the one just before it, so red, then blue, then red asks the customer three times.
- Threads differ only in color, so a design can't name a metallic or a heavier one.
- A stitch is as long as the straight line between its holes. A loop that's left by a jump is for the trial to show.
- Whoever joins first gets a name, so the designer asks the customer for theirs.
- A dismissed owner keeps their password, their sessions and any order that's theirs, and can be given a duty like any customer. What they changed still stands, including whom they appointed.
- If `OWNER_NAME` isn't set, or named no account at the start, any owner can dismiss any other.
- The customer or an operator may reject a revision at any time before production, even one that's been approved. The rejection replaces that approval, leaves the other verdicts as they are, and stands until the next revision, which asks again. Once one placement is rejected, the others can still be rejected, but not approved.
- A rejection of an earlier revision takes back only the approval that the named step has there. So it gets 409 `superseded` if that step was pending or rejected there, or if the latest revision has only a twin's trial of the same sewing. In data from before decisions recorded their placement, twins' trials with the same operator, note and millisecond count as one.
- A trial can only be approved after the customer has approved.
- A trial's `placement` is looked up in the revision that its address names, before the stage is. So a wrong name gets 400 even if that revision has been superseded.
- Two placements with the same sewing are each tried, but in the next revision one's approved trial serves both. If either was rejected, both are tried again, and a change of color doesn't get around that.
- A release with any query is refused, even a bare `?`.
- Any change to the entry of an order's fabric, or of any of its hoops, outdates it, even a looser limit. A change of prices doesn't.
- A revision that fails the shop checks is saved, and can be looked at, but not approved.
- A revision is priced at the rates of the moment when it's saved, and later rates don't change it. Half a cent rounds up. Prices have no currency and no tax.
- A measurement that's exactly at its limit passes.
- Sewing time counts a jump as a stitch, and adds 5 seconds for each trim and 20 for each thread, including the first. Each placement's time is rounded up to a second, and a revision's is the sum of those, with nothing added for changing hoops.
- A crowded patch includes its left and bottom edges, and not the other two. Those that are counted don't overlap, they include the fullest of all, and every other crowded patch overlaps one of them. A report lists the 20 worst that were counted, and the 20 longest stitches.
- Adding, removing or moving a change of thread changes the moves, even between two threads of one color, so it needs a new trial.
- Each placement has at least one stitch. Together they have at most 500,000 commands and 500 threads, and take at most 16 MiB. Positions are within 1,000 mm of the center. Comments and spacing aren't kept.
- Comments and blank lines may come before the first `place`. The spaces around a `place` line's hoop are dropped, and those inside it count, so that line can't name a hoop whose name begins or ends with a space.
- An empty `hoop=` or `placement=` in an address counts as given, so the first gets 400 and the second 404.
- Nothing says where on the garment a placement goes, so nothing checks whether two overlap.
- A name can't look like an email address, with an @ after its first character, since nothing checks whose address it is. Anyone who already has such an account has to join again to be given an order or a duty.
- Anyone may make an account, and is a customer until the owner appoints them. The owner can design or operate only by appointing themselves, and can never approve for a customer.
- A move is refused for its caller first (403), then its order (404), its body or a name that's staff's (400) and its stage (409). Naming the customer that an order already has gets 200 even in production.
- If the earlier customer retries a verdict on a moved order, they get 404 and not their first reply.
- A move leaves superseded revisions as they were, so they still show staff who approved or rejected them. Nothing records the move itself.
- What a designer or an operator has done still stands after they're dismissed.
- Accounts and orders can't be removed, and a forgotten password can't be reset.
