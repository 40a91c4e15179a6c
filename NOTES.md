# Notes

## Open questions about the spec
- **Can a release say no anywhere but in its body?** Today it can't. No route reads a verdict from the query string, so a release with no body is taken even if its address ends in `?approved=false`. The alternative is to refuse a release that has a query.

## Rules that must always hold
1. A design that exceeds the hoop never reaches production.
2. Nothing is sewn on my garments unless it passed the shop checks, I approved that look and price, and an operator approved a trial of those stitches on that fabric in that hoop.
3. A change of thread color alone needs the customer again, but no new trial.
4. I pay the price that I approved, and it comes from the exact stitch count of that revision.
5. Nobody approves in my place, and no other customer sees my order.
6. A revision doesn't change once it's submitted, and an order doesn't change once it's in production.
7. A request that says no never sends an order to production.
8. No approval is given, and nothing is released, while an order is outdated.
9. An order that's listed as `ready` is one that an operator can release at that moment.

## Other rules
- The shop checks are automatic, and nobody can waive one. To allow more, the owner changes the fabric's limits.
- The owner enters the limits and the prices, and the service has none of its own.
- Positions are from the center of a rectangular hoop, so a small design that's far off center exceeds it.
- A revision is compared only with the one just before it, so red, then blue, then red asks the customer three times.
- Threads differ only in color, so a design can't name a metallic or a heavier one.
- A stitch is as long as the straight line between its holes. A loop that's left by a jump is for the trial to show.
- Whoever joins first gets a name, so the designer asks the customer for theirs.
- An owner can't be dismissed.
- The customer or an operator may reject a revision at any time before production, even one that's been approved. The rejection replaces that approval, and stands until the next revision, which asks again.
- The trial can only be approved after the customer has approved.
- Any change to the entry of an order's hoop or fabric outdates it, even a looser limit. A change of prices doesn't.
- A revision that fails the shop checks is saved, and can be looked at, but not approved.
- A revision is priced at the rates of the moment when it's saved, and later rates don't change it. Half a cent rounds up. Prices have no currency and no tax.
- A measurement that's exactly at its limit passes.
- Sewing time counts a jump as a stitch, and adds 5 seconds for each trim and 20 for each thread, including the first.
- A crowded patch includes its left and bottom edges, and not the other two. Those that are counted don't overlap, they include the fullest of all, and every other crowded patch overlaps one of them. A report lists the 20 worst that were counted, and the 20 longest stitches.
- Adding, removing or moving a change of thread changes the moves, even between two threads of one color, so it needs a new trial.
- A design has at least one stitch, at most 500,000 commands and 500 threads, and takes at most 16 MiB. Its positions are within 1,000 mm of the center. Its comments and spacing aren't kept.
- A name can't look like an email address, with an @ after its first character, since nothing checks whose address it is. Anyone who already has such an account has to join again to be given an order or a duty.
- Anyone may make an account, and is a customer until the owner appoints them. The owner can design or operate only by appointing themselves, and can never approve for a customer.
- What a designer or an operator has done still stands after they're dismissed.
- Accounts and orders can't be removed, and a forgotten password can't be reset.
