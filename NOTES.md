# Notes

## Open questions about the spec
Each has the answer that the service uses today.
- **Are the shop checks a person's step?** No. The service runs them on every revision, and nobody can waive one. To allow more, the owner changes the fabric's limits.
- **What are the limits and the prices?** The spec gives no numbers, so the owner enters the shop's hoops, fabrics and prices.
- **Is a design centered in the hoop for the designer?** No. Positions are measured from the hoop's center, so a small design that's far off center exceeds the hoop. Hoops are rectangles.
- **Does going back to an older revision bring back its approvals?** No. A revision is compared only with the one just before it, so red, then blue, then red asks the customer three times.
- **Can a thread differ in anything but color?** No. A metallic or heavier thread would need a new trial, and a design can't name one.
- **Is a stitch as long as the path of its jumps?** No, it's the straight line between its holes. So an untrimmed jump 40 mm out and back passes as a 1 mm stitch, though it may leave a loop of thread. The alternative is to add up the path.
- **How does the shop know whose account a name is?** It has to ask. Whoever joins first gets a name, and two can look alike, such as `ann` with a Latin or a Cyrillic a. An order that's opened for the wrong account can't be moved or removed. The alternative is for the shop to invite its customers.
- **Can an owner be dismissed?** No, so one who leaves, or whose password is stolen, keeps the role. The alternative is a route by which a newer owner disables an older one.

## Rules that must always hold
1. A design that exceeds the hoop never reaches production.
2. Nothing is sewn on my garments unless it passed the shop checks, I approved that look and price, and an operator approved a trial of those stitches on that fabric in that hoop.
3. A change of thread color alone needs the customer again, but no new trial.
4. I pay the price that I approved, and it comes from the exact stitch count of that revision.
5. Nobody approves in my place, and no other customer sees my order.
6. A revision doesn't change once it's submitted, and an order doesn't change once it's in production.
7. A request that says no never sends an order to production.
8. No approval is given, and nothing is released, while an order is outdated.
9. An order that's listed as `ready` is one that an operator can release at that moment.

## Other rules
- The customer or an operator may reject a revision at any time before production, even one that's been approved. The rejection replaces that approval, and stands until the next revision, which asks again.
- The trial can only be approved after the customer has approved.
- Any change to the entry of an order's hoop or fabric outdates it, even a looser limit. A change of prices doesn't.
- A revision that fails the shop checks is saved, and can be looked at, but not approved.
- A revision is priced at the rates of the moment when it's saved, and later rates don't change it. Half a cent rounds up. Prices have no currency and no tax.
- A measurement that's exactly at its limit passes.
- Sewing time counts a jump as a stitch, and adds 5 seconds for each trim and 20 for each thread, including the first.
- A crowded patch includes its left and bottom edges, and not the other two. Those that are counted don't overlap, they include the fullest of all, and every other crowded patch overlaps one of them. A report lists the 20 worst that were counted, and the 20 longest stitches.
- Adding, removing or moving a change of thread changes the moves, even between two threads of one color, so it needs a new trial.
- A design has at least one stitch, at most 500,000 commands and 500 threads, and takes at most 16 MiB. Its positions are within 1,000 mm of the center. Its comments and spacing aren't kept.
- A name can't look like an email address, with an @ after its first character, since nothing checks whose address it is. Anyone who already has such an account has to join again to be given an order or a duty.
- Anyone may make an account, and is a customer until the owner appoints them. The owner can design or operate only by appointing themselves, and can never approve for a customer.
- What a designer or an operator has done still stands after they're dismissed.
- Accounts and orders can't be removed, and a forgotten password can't be reset.
