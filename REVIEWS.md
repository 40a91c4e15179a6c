# Reviews

## 2027-01-07, of 4f12d29: no bug found
Tried on the built server:
- **Input:** odd numbers, line ends, encodings, queries, JSON, account names and hoop names, and ways of saying "no" to a release.
- **Measuring:** 600 random revisions of 1 to 3 placements, against a separate brute-force count. The measurements, faults, prices, downloads and pictures' stitches all agreed.
- **Size:** five shapes of 500,000 commands, 16 such submissions at once, and a fabric that changes during one. None took 3 seconds. 15,000 orders were paged through, before and after a restart.
- **Callers:** strangers, retries after a move or a dismissal, one key sent 8 times at once, and 200 races of a release, a move, a rejection and a revision.
- **Data:** `kill -9` during large submissions and then retries, two servers on one folder, each file of a small store cut in half, and an upgrade of 40 large orders that the build before placements had saved.

### For the owner to decide
Each was seen, and could hurt someone, but may be what's wanted. The worst come first.
1. **A designer can get an order sewn without its customer's yes, by keeping it.** dee moves ann's order to dee and approves it, and otto tries and releases it. ann now gets 404, a move back gets 409, and nothing on the order says that it was hers. An owner who is also a designer can do the same. Rules 2 and 5 hold only because ann is no longer "the customer". Should an order record its moves, or not be movable to staff?
2. **A wrong account keeps an order that's in production.** The move gets 409, so a stranger goes on seeing the artwork and price, and the real customer never does. NOTES.md asks about this.
3. **A wrong account's rejection follows the order.** ann rejects with the note "Not mine. Call 555-0100", and dee moves the order to bo. bo reads her name and note, and gets 409 for his approval. After a rise in `per_order`, submitting again took his price from 105.15 to 110.15. NOTES.md asks about this too.
4. **Two faults of sewing pass the shop checks.** `stitch 0 0`, `jump 40 0`, `stitch 1 0` leaves a loop, and is measured as 1 mm, so only the trial can catch it. Two placements that each fill the same patch to its limit pass too, and since each is tried alone, no trial shows whether they overlap.
5. **A change of duties can cost a retry its first reply,** which README.md's paragraph on retries doesn't say. dee submits with a key and is then made an operator only. Her retry gets 403, though the revision was saved and her retries of an opening and a move still get their first replies. After a dismissal, even of a customer who had no duty, a retry of a verdict gets 409 `already_done`. Nothing was done twice.
6. **Two names can look the same.** `аnn`, with a Cyrillic а, can join beside `ann` and be given an order. README.md warns of this, and that an owner can't be dismissed.

## 2027-01-07, of 8dec246: no bug found
Tried on the built server, where the review above didn't look:
- **Long histories:** 30,000 random steps against a separate model of README.md's rules, with placements, moves, changes of catalog and duties, retries, paged lists and 90 restarts. The statuses, stages, kept approvals, prices and lists all agreed.
- **Requests:** bodies that are cut short, chunked, zipped or in UTF-16, 16 MiB of blank lines or of one word, huge names and revision numbers, and README.md's own script. A "no" that follows a release with no length header isn't a body in HTTP, and that release is taken.
- **Meanwhile:** a dismissal, a release and SIGTERM during a large submission, and races of two new passwords and of eight joins for one name.
- **Size:** 60 revisions of 500,000 commands in one order, 48 downloads or pictures at once, and the largest design with one core and `STET_MEMORY=256M`.
- **Data:** an upgrade from the first build that recorded its layout (e04d6e7), with an order at every stage; files that can't grow; the folder removed, replaced or copied while in use, or reached through a link; and a large store's file flipped, cut or missing. Each gave the right answer or an error.
- **Not tried:** seeing a picture drawn, since there was nothing to draw it with, and a retry after a day.

### For the owner to decide
These add to the six above. Each was seen, and the worst come first.
1. **A "no" that comes just after a new revision is refused, while the "yes" that it takes back is kept.** otto approves revision 1's trial, and dee submits it in red. otto's rejection of revision 1, "Puckered in the wash", gets 409 `superseded`. Revision 2 still has his approval from revision 1, and goes to production once ann approves. The same happens to ann's withdrawal if the same design was submitted again. They have to reject the new revision, and the reply says only "there's a newer revision". Should it say that their approval still counts, or should the "no" reach every revision that kept it?
2. **One stolen owner's password loses the shop for good.** README.md says that the thief keeps the role. They can also change the password, which locks olga out, even after a restart with her `OWNER_PASSWORD`. A second owner's dismissal of `olga` gets 200, and `GET /staff` doesn't list her, but the thief still read ann's order and set every price to 0.
3. **A new `OWNER_NAME` doesn't always add an owner,** though README.md says that it does. If someone has already joined under that name, such as dee, the server starts, only its log warns, and dee still gets 403. So a shop that's first started without an owner, and whose owner then joins as `olga`, has none until another name is chosen.
4. **A fabric or a hoop can't have a slash in its name,** and no page says so. `PUT /fabrics/65%2F35%20twill` and `poly%2Fcotton` get 400 `odd_path`, though blends are often named that way.
5. **An earlier customer's note stays on an earlier revision.** ann approves with "Ship to 4 Elm St", and dee submits again and moves the order to bo. bo reads her name and address in revision 1. NOTES.md mentions the name, but not the note.
