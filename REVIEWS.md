# Reviews

## 2027-01-07, of 4f12d29: no bug found
Tried on the built server:
- **Input:** odd numbers, line ends, encodings, queries, JSON, account names and hoop names, and ways of saying "no" to a release.
- **Measuring:** 600 random revisions of 1 to 3 placements, against a separate brute-force count. The measurements, faults, prices, downloads and pictures' stitches all agreed.
- **Size:** five shapes of 500,000 commands, 16 such submissions at once, and a fabric that changes during one. None took 3 seconds. 15,000 orders were paged through, before and after a restart.
- **Callers:** strangers, retries after a move or a dismissal, one key sent 8 times at once, and 200 races of a release, a move, a rejection and a revision.
- **Data:** `kill -9` during large submissions and then retries, two servers on one folder, each file of a small store cut in half, and an upgrade of 40 large orders that the build before placements had saved.

### For the owner to decide
Each was seen, and could hurt someone, but may be what's wanted. The worst come first.
1. **A designer can get an order sewn without its customer's yes, by keeping it.** dee moves ann's order to dee and approves it, and otto tries and releases it. ann now gets 404, a move back gets 409, and nothing on the order says that it was hers. An owner who is also a designer can do the same. Rules 2 and 5 hold only because ann is no longer "the customer". Should an order record its moves, or not be movable to staff?
2. **A wrong account keeps an order that's in production.** The move gets 409, so a stranger goes on seeing the artwork and price, and the real customer never does. NOTES.md asks about this.
3. **A wrong account's rejection follows the order.** ann rejects with the note "Not mine. Call 555-0100", and dee moves the order to bo. bo reads her name and note, and gets 409 for his approval. After a rise in `per_order`, submitting again took his price from 105.15 to 110.15. NOTES.md asks about this too.
4. **Two faults of sewing pass the shop checks.** `stitch 0 0`, `jump 40 0`, `stitch 1 0` leaves a loop, and is measured as 1 mm, so only the trial can catch it. Two placements that each fill the same patch to its limit pass too, and since each is tried alone, no trial shows whether they overlap.
5. **A change of duties can cost a retry its first reply,** which README.md's paragraph on retries doesn't say. dee submits with a key and is then made an operator only. Her retry gets 403, though the revision was saved and her retries of an opening and a move still get their first replies. After a dismissal, even of a customer who had no duty, a retry of a verdict gets 409 `already_done`. Nothing was done twice.
6. **Two names can look the same.** `аnn`, with a Cyrillic а, can join beside `ann` and be given an order. README.md warns of this, and that an owner can't be dismissed.
