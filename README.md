# Embroidery proof approval

An HTTP service that measures embroidery designs stitch by stitch, and takes them through shop checks, the customer's approval and a trial sewing before production. For each revision, it decides which of those steps must be repeated.

## Running it
Build it with `stet build`, and start it with the name and password of the shop's owner, whose account it makes at the first start:

    OWNER_NAME=olga OWNER_PASSWORD='a long password' tmp/main

It listens on 127.0.0.1:8080 and keeps its data in data/. `HOST`, `PORT` and `DATA` change those. Starting it with another `OWNER_NAME` adds a second owner, and the first stays one until they're dismissed. A new `OWNER_PASSWORD` doesn't change an owner's password. If `OWNER_NAME` names an account that isn't an owner, such as one that has joined or been dismissed, the server serves nothing and exits with status 2, saying that it needs another name.

Data from an older build opens as it is, but that build may not start on it afterward. So take a backup before you upgrade.

## An order, from start to finish
```sh
url=127.0.0.1:8080
field() { sed "s/.*\"$1\":\"\([^\"]*\)\".*/\1/"; }
token() { curl -s $url$1 --json "{\"name\":\"$2\",\"password\":\"a long password\"}" | field token; }
olga=$(token /login olga) dee=$(token /join dee) otto=$(token /join otto) ann=$(token /join ann)
as() { who=$1 route=$2; shift 2; curl -s -w '\n' -H "Authorization: Bearer $who" "$url$route" "$@"; }

# The owner appoints the staff and fills the catalog.
as $olga /staff/dee -X PUT --json '{"designer":true,"operator":false}'
as $olga /staff/otto -X PUT --json '{"designer":false,"operator":true}'
as $olga /hoops/small -X PUT --json '{"width_mm":100,"height_mm":100}'
as $olga /fabrics/denim -X PUT --json '{"max_design_mm":300,"max_stitch_mm":7,
  "max_stitches_per_patch":20,"max_sewing_minutes":90,"stitches_per_minute":750}'
as $olga /prices -X PUT --json '{"per_order":25,"per_garment":2,"per_thousand_stitches":1.25}'

# The designer submits, the customer approves, and the operator approves a trial.
order=/orders/$(as $dee /orders --json '{"customer":"ann","title":"Team jackets"}' | field id)
submit() { as $dee "$order/revisions?fabric=denim&hoop=small&garments=40" --data-binary @-; }
printf 'thread #1f3a93\nstitch 0 0\nstitch 3 4\nstitch 6 0\n' | submit
as $ann $order/revisions/1/picture
as $ann $order/revisions/1/approval --json '{"approved":true}'
as $otto $order/revisions/1/trial --json '{"approved":true,"note":"Lies flat"}'

# The same in red has "steps_left":["customer_approval"], and then goes to production.
printf 'thread #c0392b\nstitch 0 0\nstitch 3 4\nstitch 6 0\n' | submit
as $ann $order/revisions/2/approval --json '{"approved":true}'
as $otto $order/revisions/2/production -X POST

# A chest and a back in one order have one price and one approval, and a trial each.
order=/orders/$(as $dee /orders --json '{"customer":"ann","title":"Club jackets"}' | field id)
printf 'place %s small\nthread #1f3a93\nstitch 0 0\nstitch 3 %s\n' chest 4 back 5 |
  as $dee "$order/revisions?fabric=denim&garments=40" --data-binary @-
as $ann $order/revisions/1/approval --json '{"approved":true}'
as $otto $order/revisions/1/trial --json '{"approved":true,"placement":"back"}'
as $otto $order/revisions/1/trial --json '{"approved":true,"placement":"chest"}'
as $otto $order/revisions/1/production -X POST
```

## Designs
A design is plain text, with one command on each line, and it begins with a thread. A line may end in LF, CR LF or CR. Blank lines, and lines that begin with `//`, are skipped. Positions are millimeters from the hoop's center, with at most one decimal place. x goes right, and y goes up.

| Command | Meaning |
|-|-|
| `thread #RRGGBB` | Cut the thread, and change to this color |
| `stitch X Y` | Go there and put the needle through the cloth |
| `jump X Y` | Go there without a stitch, pulling the thread along |
| `trim` | Cut the thread |

Every design gets five shop checks. Its `checks` shows each measurement beside its limit, and where the worst faults are.

| Check | It fails if |
|-|-|
| `hoop` | a stitch or a jump goes outside the hoop |
| `size` | the stitches are wider or taller than the fabric allows |
| `long_stitches` | two holes that an uncut thread joins are further apart than the fabric allows, in a straight line, whatever jumps lie between |
| `crowded_patches` | a square of 2 mm by 2 mm, wherever it lies, has more holes than the fabric allows |
| `sewing_time` | one garment takes longer than the fabric allows, at the fabric's speed |

The price is `per_order + garments × (per_garment + stitches × per_thousand_stitches / 1000)`, rounded once, to the nearest cent.

A revision keeps an approval of the one before it, unless this table says to repeat it. Its `steps_left` lists what it still needs.

| What changed | Customer | Trial |
|-|-|-|
| Thread colors, the number of garments, or the price | again | kept |
| A placement is added, removed or renamed | again | kept, and needed for new sewing |
| The order of the placements | kept | kept |
| A hoop | kept | again, in that placement |
| The fabric's speed | kept | again |
| Any of the needle's moves | again | again, in that placement |
| The choice of fabric | again | again |

A trial is of the sewing, whatever its name. So a placement keeps one exactly when the revision before had an approved trial of the same moves, fabric, speed and hoop, and no rejected one. Of several, it keeps the one under its own name, or else the first.

An approval that was kept can be taken back at any revision that has it. If the latest revision still has that very approval, a rejection of the earlier one is taken as if it had been sent to the latest, and the reply is the latest. For a trial, that's in every placement that kept it, whatever its name now. Earlier revisions stay as they were. Any other step on an earlier revision gets 409 `superseded`, and so does this one once the order is in production.

## Placements
A revision may hold up to 8 designs, such as a chest and a back. Each follows a line `place NAME HOOP`, and is measured from that hoop's center. NAME is 1 to 30 lowercase ASCII letters, digits or hyphens, and no two are the same. The rest of the line names a hoop in the catalog. Such a submission begins with `place`, and has no `hoop` in its address. A design without `place` is one placement named `main`.

- Placements share the fabric and the garments, and the price is of their total stitches. The limits on commands, threads and bytes cover them all together.
- Each is checked as it would be alone. The revision fails any check that a placement fails, and fails `sewing_time` if their seconds together pass the limit.
- The customer approves the whole revision once. Operators then try each placement, in any order, and name it in the verdict's `placement`, which may be left out if there's only one. One rejection makes the order `rejected`, and leaves the other verdicts standing.
- A release covers every placement, so it waits until all of their trials are approved.

A revision's `placements` has each one's `name`, `hoop`, `colors`, `stitches`, `checks` and `trial`, in the order submitted. With one placement, the revision repeats those last five as its own. With several:

| The revision's | Is |
|-|-|
| `stitches`, `colors` | the total, and all of them in order |
| `hoop` | null |
| `checks` | only `failed` and the total `sewing_time` |
| `trial` | only `status`, which is `rejected` if any is, else `pending` if any is, else `approved` |

With `?placement=NAME`, `design` and `picture` give that placement alone, as if it had no `place` line, or 404 if there's none. That's also how they give a lone `main`. Otherwise the design has its `place` lines, ready to submit again, and the picture has the placements side by side, at their real sizes and under their names.

## Transferring an order
If an order was opened for the wrong account, a designer sends `{"customer":"bo"}` to `PUT /orders/:id/customer`. The new customer then sees it and all of its revisions, and to the earlier one it's like any other customer's order. It can be transferred again, or back. Naming the customer that it already has changes nothing.

- It keeps its id, title, `opened_at` and place in a list. Its revisions keep their numbers, designs, checks, prices and trials.
- The earlier customer's approval of the latest revision is dropped, even if the order is later transferred back. So an order that was `needs_trial` or `ready` is `needs_customer` again.
- A rejection stands, whoever gave it, until the design is submitted again.
- To anyone who isn't staff, a `customer_approval` that another account gave has only `status`, `revision` and `at`. Staff, and the account that gave it, see its `by` and `note` too.
- A transfer to anyone who is then an owner, a designer or an operator gets 400, as a name with no account does. An order can still be opened for one of them.
- An order in production can't change hands, and gets 409.

## Dismissing an owner, and getting a shop back
When one owner sends `{"designer":false,"operator":false}` to `PUT /staff/:name` for another, that account becomes an ordinary customer for good, from its next request. If it's the account that `OWNER_NAME` named at this start, the dismissal gets 409 `named_owner` and changes nothing. An owner who names themselves changes only their duties.

So if an owner's password is stolen or lost:
1. Restart the server with an `OWNER_NAME` that no account has, and a new `OWNER_PASSWORD` of at least 8 characters. Keep that name for later starts.
2. Log in as the new owner, and dismiss the old one.
3. Look through `GET /staff` and `GET /catalog`, and the orders that aren't yet in production, since what a thief did still stands. `GET /staff` lists only those who have a duty, so it may not show every owner.

## Routes
`REVISION` stands for `/orders/:id/revisions/:number`. Staff are the owners, designers and operators. They see every order, and a customer sees only their own.

| Route | Who | What |
|-|-|-|
| `POST /join`, `POST /login` | anyone | `name` and `password` give a bearer `token` |
| `POST /logout`, `POST /password` | signed in | The second takes `old_password` and `new_password` |
| `GET /catalog` | signed in | The hoops, fabrics and prices |
| `PUT` or `DELETE /hoops/:name` and `/fabrics/:name`, `PUT /prices` | owner | Keeps the catalog |
| `GET /staff`, `PUT /staff/:name` | owner | Appoints or dismisses someone |
| `POST /orders` | designer | Opens an order for a `customer`, with a `title` |
| `GET /orders?stage=&limit=&from=` | staff, customer | Newest first. Pass a page's `next` as `from` |
| `GET /orders/:id` | staff, customer | Its stage, and once it's in production, the final price |
| `PUT /orders/:id/customer` | designer | Transfers the order to another `customer`, and answers with the order |
| `POST /orders/:id/revisions?fabric=&hoop=&garments=` | designer | The body is the design. Leave out `hoop` if it has `place` lines |
| `GET REVISION`, `REVISION/design`, `REVISION/picture` | staff, customer | Its checks, price and approvals; its commands; an SVG |
| `POST REVISION/approval` | customer | `approved`, true or false, and an optional `note` |
| `POST REVISION/trial` | operator | The same, for the trial of a `placement` |
| `POST REVISION/production` | operator | Releases it for sewing. It takes no body, or `{}`. Any other body, or any query, gets 400 |
| `GET /healthz` | anyone | Whether the server is up |

An order's stage is `needs_design`, `failed_checks`, `needs_customer`, `needs_trial`, `rejected`, `outdated`, `ready` or `in_production`. A step that's out of turn gets 409, with the stage as its `error`, or `superseded` if there's a newer revision and it doesn't take back an approval that was kept.

If the owner changes or removes the fabric or any hoop of an order that isn't in production, it has `"outdated":true` until the design is submitted again or the change is undone. Meanwhile:
- Its stage is `outdated` in place of `needs_customer`, `needs_trial` or `ready`, so `GET /orders?stage=outdated` lists what to submit again. One that's `failed_checks` or `rejected` keeps that stage.
- Its latest revision's `steps_left` begins with `shop_checks`. Its `checks` still shows the limits that it was submitted under.
- It can be rejected, but not approved or released. The customer waits too, because submitting again may change the price.
- The approvals that it has aren't lost. They count again if the change is undone, and a new revision keeps or repeats them by the table above.

A write may have an `idempotency-key` header, and a retry within a day then gets the first reply. That doesn't cover the four routes for accounts, so if the reply to one of those is lost, log in. Nor does it show an order to a customer from whom it has since been transferred.

## Limits to know about
- **The shop checks don't see a loop of thread.** A stitch is as long as the straight line between its holes, so an untrimmed jump 40 mm out and back passes as a 1 mm stitch. Look for loops at the trial.
- **Whoever joins first gets a name,** and two names can look alike. So ask the customer for theirs before you open an order. The wrong account sees the order until you transfer it, which you have to do before it goes to production.
- **A hoop's or a fabric's name can't have a slash,** even as `%2F`. So write "65-35 twill" for "65/35 twill".
- **Nothing can tell a designer's second account from a customer's.** A designer who joins under another name can transfer an order to it and approve it there. So can one who is also an owner, with a colleague whom they dismiss first.

## What's proved, and what's tested
The proofs take the store and sign-in on trust. They start from a design that has been read, and cover only those values in a reply that are named below. They don't rule out a panic or a timeout. Two more limits apply throughout:
- "The customer" is whoever has the order at that moment. That may be a designer's second account, or staff for whom the order was opened.
- That a revision's checks, stitch count and price agree with its stored moves is proved from an empty store. So it isn't proved for a store that has revisions from before there were placements.

**Proved for every design** (src/checks.stet, src/proposal.stet):
- Each of a placement's five shop checks fails exactly when the table of checks says that it does, in that placement's own hoop.
- A revision fails just the checks that a placement fails, and `sewing_time` if their times together pass the limit. Each of those times is rounded up to a second.
- The price is the formula's, for the exact number of stitches in all placements, to the nearest cent.

**Proved for every route,** including any that's added later (`State.rules` in src/state.stet):
- Only a designer opens an order, submits a revision or changes whose order it is. No order is removed. Revisions are numbered from 1, and none is lost or made up, or changes in anything but its verdicts.
- No order is transferred to an account that's then an owner, a designer or an operator.
- A transfer drops the earlier customer's approval of the latest revision, so nobody inherits one. It changes nothing else in the order but its customer.
- A new revision has the rates, the hoops and the fabric that the catalog has when it's saved.
- Only the order's customer approves or rejects the look and price, and only an operator a trial.
- The customer approves only after the checks have passed, and an operator only after the customer. No approval is given while an order is outdated.
- Within a revision, a rejection is final. An approval can only be replaced by a rejection or, if it's the customer's, dropped by a transfer.
- Each submission, verdict and release is stored with the name of whoever made it, and the time.
- A new revision keeps an approval exactly when the table of changes under "Designs" and the rule below it say so, and keeps no rejection.
- So a change of thread color alone always needs the customer again. It costs no placement its approved trial, and nor does a change to another placement, unless that same sewing was also rejected.
- An order goes to production only by an operator, with the customer's approval, all five checks passed and an approved trial in every placement, the total time within its limit, and its hoops and fabric still as they are in the catalog. After that it never changes.
- Every revision is stored with the moves that its checks, its stitch count and its price came from. So in production, each placement's moves fit its hoop.

**Proved of the functions that the routes call** (src/access.stet, src/privacy.stet, src/views.stet):
- A submission, a verdict on the latest revision or a release is accepted exactly when the right person makes it at the right stage, and for an approval or a release, the order isn't outdated. It saves the designs or the answer that it was given, and changes no other order. A verdict changes no other verdict.
- A rejection of an earlier revision is accepted exactly when the right person makes it, the order isn't in production, and the latest revision still has that approval. It's saved everywhere that the latest has it, and nowhere else. No order can be released just after a rejection was accepted.
- A transfer is accepted exactly when a designer makes it, the order exists, and either it's already that account's, or it isn't in production and the account isn't staff. It gives the order to the account that it was given, and changes no design, no price and no other order. One that's refused, or that names the same customer, changes nothing.
- An operator's verdict goes to the placement that it names, or to the only one if it names none. Any other name is refused.
- An order is shown as `ready` exactly when an operator's release of its latest revision would be accepted, and the list of `ready` has only such orders.
- Staff and the order's customer get the order, the revision or the designs that they ask to see. Anyone else is refused, just as for an order that doesn't exist. A list has only stored orders that its reader may see.
- A revision shows the name and the note on its `customer_approval` to staff, and to its customer if that name is theirs. It shows neither to anyone else. That no two accounts have one name is taken on trust.
- The price that a customer is shown before approving is the revision's, and is the formula's for the stitches, garments and rates that are shown with it. An order in production shows its revision's price, stitches and garments.

**Checked at run time:**
- On every write, that only the owner changes the catalog and the staff.
- On every write that changes a role, that whoever made it is still an owner. So a dismissal never leaves the shop without one.
- On every submission, that moves with the same SHA-256 fingerprint as earlier ones in the order are the same moves. The proofs about stored moves and kept approvals rest on that check, and not on SHA-256.
- On every release, even of an older revision, that each placement's stored moves have the approved fingerprint, fit its hoop and have as many stitches as were priced.
- On every write, all but the last of the rules that are proved for every route.

**Only tested:**
- That each route passes on the caller, the order, the revision, the placement, the account, the fabric, the hoop, the number of garments and the answer that it was sent, and writes its reply correctly. The server is compared with a plain model of an order (src/model.tests), and every route is tried as every kind of caller.
- That a release is refused if its body says anything or it has a query, so that a "no" never starts production.
- Reading a design and its `place` lines, writing it back as text, drawing it, and picking out one placement to give.
- That a revision from before there were placements is read as a lone `main`. The test starts on files that the older build wrote, in test/before_placements/.
- The measurements as they're shown, and the counts and lists of faults. Only whether each check passes is proved.
- A revision's `placements`, `fabric`, `hoop`, `colors` and `trial` as they're shown, the `status` of its `customer_approval`, and the name, time and note that are shown with any other step.
- An order's title, customer's name, `outdated` and any stage but `ready` as they're shown, and whether `steps_left` has the shop checks.
- That a retry gets the first reply. It's refused instead if it would show a transferred order to its earlier customer, and may be if an owner has since dismissed the caller or taken away one of their duties.
- That a refused verdict tells another customer nothing about the order, and that no other reply gives away who an earlier customer was, or what they wrote.
- That two placements of one sewing that were each tried have different approvals, even in the same millisecond, so that a late rejection of one leaves the other.
- That whoever can join can be given an order.
- That a dismissed owner can do no more than any customer, that the one whom `OWNER_NAME` names can't be dismissed, and that the server doesn't start if that account isn't an owner. The server is compared with a plain model of the staff.
- That a list of orders is complete and newest first, even after a transfer, and that nothing in it gives away another customer's order. How long a reply takes isn't tested.
- That each rule in `State.rules` refuses a bad change. A rule that allowed too much would still be proved.
- Races between people, and crashes, power failures and full disks while a revision is saved.
- Designs of the largest size, alone and in 2 or 8 placements, which test/run.stet takes through the built server.
