# Notes

## Open questions about the spec
Each has the answer that the service uses today.
- **Are the shop checks a person's step?** No. The service runs them on every revision, and nobody can waive one. To allow more, the owner changes the fabric's limits.
- **What are the limits and the prices?** The spec gives no numbers, so the owner enters the shop's hoops, fabrics and prices.
- **Is a design centered in the hoop for the designer?** No. Positions are measured from the hoop's center, so a small design that's far off center exceeds the hoop. Hoops are rectangles.
- **Does going back to an older revision bring back its approvals?** No. A revision is compared only with the one just before it, so red, then blue, then red asks the customer three times.
- **Can a thread differ in anything but color?** No. A metallic or heavier thread would need a new trial, and a design can't name one.

## Rules that must always hold
1. A design that exceeds the hoop never reaches production.
2. Nothing is sewn on my garments unless it passed the shop checks, I approved that look and price, and an operator approved a trial of those stitches on that fabric in that hoop.
3. A change of thread color alone needs the customer again, but no new trial.
4. I pay the price that I approved, and it comes from the exact stitch count of that revision.
5. Nobody approves in my place, and no other customer sees my order.
6. A revision doesn't change once it's submitted, and an order doesn't change once it's in production.
