# Embroidery proof approval

An embroidery shop can't unpick a mistake from forty jackets. This HTTP service keeps an order out of production until its design has passed three steps:

1. The service measures the design, stitch by stitch, against its hoop and its fabric. These are the shop checks.
2. The customer approves the look and the price.
3. A machine operator sews a trial on scrap cloth, and approves it.

Each design that's submitted to an order is a new revision, and the service decides which steps it has to repeat. A change of thread color, for example, needs the customer again but no new trial.

## Taking an order to production
Build the server, and start it with a name and a password for the shop's owner. It makes that account at its first start, listens on 127.0.0.1:8080, and keeps its data in data/.

    stet build
    OWNER_NAME=olga OWNER_PASSWORD='a long password' tmp/main

Then run this in another terminal. It needs curl 7.82 or later, and a shop that's still empty, since it makes the accounts.

```sh
url=127.0.0.1:${PORT:-8080}
as() { who=$1 route=$2; shift 2; curl -sS -H "Authorization: Bearer $who" "$url$route" "$@"; }
value() { sed "s/.*\"$1\":\"\([^\"]*\)\".*/\1/"; }
show() { grep -oE "\"(error|stage|steps_left|price)\":(\[[^]]*]|[^,}]*)" | paste -sd ' ' -; }
token() { curl -sS "$url$1" --json "{\"name\":\"$2\",\"password\":\"a long password\"}" | value token; }

# olga logs in, and the others join.
olga=$(token /login olga) dee=$(token /join dee) otto=$(token /join otto) ann=$(token /join ann)

# olga makes dee a designer and otto an operator, and enters a hoop, a fabric and her prices.
put() { as "$olga" "$1" -X PUT --json "$2" --fail -o /dev/null; }
put /staff/dee '{"designer":true,"operator":false}'
put /staff/otto '{"designer":false,"operator":true}'
put /hoops/small '{"width_mm":100,"height_mm":100}'
put /fabrics/denim '{"max_design_mm":300,"max_stitch_mm":7,"max_stitches_per_patch":20,
  "max_sewing_minutes":90,"stitches_per_minute":750}'
put /prices '{"per_order":25,"per_garment":2,"per_thousand_stitches":1.25}'

# dee opens an order for ann, and submits three blue stitches for 40 garments.
order=/orders/$(as "$dee" /orders --json '{"customer":"ann","title":"Team jackets"}' | value id)
submit() { as "$dee" "$order/revisions?fabric=denim&hoop=small&garments=40" --data-binary @-; }
printf 'thread #1f3a93\nstitch 0 0\nstitch 3 4\nstitch 6 0\n' | submit | show

# ann approves the look and price, and then otto approves the trial.
as "$ann" "$order/revisions/1/approval" --json '{"approved":true}' | show
as "$otto" "$order/revisions/1/trial" --json '{"approved":true,"note":"Lies flat"}' | show

# dee submits it in red. otto can't release that until ann has approved it too.
printf 'thread #c0392b\nstitch 0 0\nstitch 3 4\nstitch 6 0\n' | submit | show
as "$otto" "$order/revisions/2/production" -X POST | show
as "$ann" "$order/revisions/2/approval" --json '{"approved":true}' | show
as "$otto" "$order/revisions/2/production" -X POST | show
```

It prints one line for each of the last seven requests:

```text
"steps_left":["customer_approval","trial"] "price":105.15
"steps_left":["trial"] "price":105.15
"steps_left":[] "price":105.15
"steps_left":["customer_approval"] "price":105.15
"error":"needs_customer"
"steps_left":[] "price":105.15
"stage":"in_production" "price":105.15
```

The first revision passes the shop checks, and its `steps_left` shrinks with each approval. The red one keeps the trial, so it waits only for ann. Leave off `| show` to see a whole reply, with every measurement beside its limit.

## What's proved, and what's only tested
`stet prove` checks the proofs, and `stet test --scripts` runs the tests. A name in bold is that of a rule in NOTES.md.

These are proved of every change that a route can save, in `State.rules` in src/state.stet:
- **Production.** Only an operator releases an order. By then each placement's stored moves have passed the five checks in its own hoop, the customer has approved that look and price, and an operator has approved a trial of each sewing.
- **Price.** A revision's price is the formula's, for the exact stitches that are stored with it, at the catalog's rates when it was saved.
- **Approval.** Only the order's customer approves or rejects the look and price, and a transfer passes no such approval on. The checks come first, then the customer, then the trial. Each submission, verdict and release is stored with who made it, and when.
- **Kept trials.** A new revision keeps an approval exactly when the rules under "Designs" say so.
- **Outdated orders.** An outdated order isn't approved or released.
- **History.** No revision is lost, or changes in anything but its verdicts, and an order in production never changes.
- **Transfers.** Only a designer transfers an order, and never to staff. Nothing else in the order changes, except that the earlier customer's approval is dropped.

These are proved of the functions that the routes call:
- Each shop check fails exactly when the table of checks says that it does (src/checks.stet).
- A step on the latest revision, a submission, or a transfer to another customer is accepted exactly when the right person makes it at a stage that allows it. It changes no other order (src/steps.stet).
- **Saying no.** Until the release, an approval that still counts can be taken back at any revision that has it. No order can be released just after a rejection was accepted (src/steps.stet).
- An order is shown as `ready` exactly when it can be released, and the price that's shown is the one that's saved (src/views.stet).
- **Privacy.** Another customer who asks to see an order is refused as if it didn't exist, and gets no list that has it. A revision shows the name and note on a customer's verdict only to staff and to that customer (src/access.stet, src/privacy.stet and src/views.stet).

The proofs start from a design that has been read, and they trust the store, sign-in, and that no two accounts have one name. They don't rule out a panic or a timeout. "The customer" is whoever has the order at that moment. That stored moves match their checks and price is proved from an empty store, so it doesn't cover one that has revisions from before there were placements.

These are checked as the server runs, and aren't proved:
- **Owners.** Only an owner changes the catalog or the staff, and a dismissal leaves an owner.
- Moves in one order that have the same fingerprint are the same moves. The proofs rest on that check, and not on SHA-256.
- At each release, even of an old revision, the stored moves have the approved fingerprint, fit their hoop and have as many stitches as were priced.

The rest is only tested, mostly in src/scenes/, where the server is also compared with plain models of an order and of the staff. That includes:
- that each route passes on what it was sent and writes its reply correctly, and that a release with a "no" in it is refused
- reading, writing and drawing a design, and the measurements and faults as they're shown
- that lists are complete and in order, and that no other reply or retry gives away a customer's order, name or note
- that a dismissed owner can do no more than any customer, and what `OWNER_NAME` does at a start
- retries, races, crashes, full disks, data from before there were placements, and the largest designs
- that each rule in `State.rules` refuses a bad change, since one that allowed too much would still be proved.

## Settings and upgrades
`HOST`, `PORT` and `DATA` change where the server listens and keeps its data. Starting it with another `OWNER_NAME` adds a second owner, and the first stays one until they're dismissed. A new `OWNER_PASSWORD` doesn't change an owner's password. If `OWNER_NAME` names an account that isn't an owner, such as one that has joined or been dismissed, the server serves nothing and exits with status 2, saying that it needs another name.

Data from an older build opens as it is, but that build may not start on it afterward. So take a backup before you upgrade.

## Designs
A design is plain text, with one command on each line, and it begins with a thread. A line may end in LF, CR LF or CR. Blank lines, and lines that begin with `//`, are skipped. Positions are millimeters from the center of the hoop, which is a rectangle, with at most one decimal place. x goes right, and y goes up.

Each command is one of the needle's moves, though a thread's color isn't part of its move.

| Command | Meaning |
|-|-|
| `thread #RRGGBB` | Cut the thread, and change to this color |
| `stitch X Y` | Go there and put the needle through the cloth |
| `jump X Y` | Go there without a stitch, pulling the thread along |
| `trim` | Cut the thread |

Every design gets five shop checks. Its `checks` shows each measurement beside its limit, and where the worst faults are.

| Check | It fails if |
|-|-|
| `hoop` | a stitch or a jump goes outside the hoop |
| `size` | the stitches are wider or taller than the fabric allows |
| `long_stitches` | two holes that an uncut thread joins are further apart than the fabric allows, in a straight line, whatever jumps lie between |
| `crowded_patches` | a square of 2 mm by 2 mm, wherever it lies, has more holes than the fabric allows |
| `sewing_time` | one garment takes longer than the fabric allows, at the fabric's speed |

The price is `per_order + garments × (per_garment + stitches × per_thousand_stitches / 1000)`, rounded once, to the nearest cent.

A revision keeps an approval of the one before it, unless this table says to repeat it. Its `steps_left` lists what it still needs.

| What changed | Customer | Trial |
|-|-|-|
| Thread colors, the number of garments, or the price | again | kept |
| A placement is added, removed or renamed | again | kept, and needed for new sewing |
| The order of the placements | kept | kept |
| A hoop | kept | again, in that placement |
| The fabric's speed | kept | again |
| Any of the needle's moves | again | again, in that placement |
| The choice of fabric | again | again |

A trial is of the sewing, whatever its name. So a placement keeps one exactly when the revision before had an approved trial of the same moves, fabric, speed and hoop, and no rejected one. Of several, it keeps the one under its own name, or else the first.

An approval that was kept can be taken back at any revision that has it. If the latest revision still has that very approval, a rejection of the earlier one is taken as if it had been sent to the latest, and the reply is the latest. For a trial, that's in every placement that kept it, whatever its name now. Earlier revisions stay as they were. Any other step on an earlier revision gets 409 `superseded`, and so does this one once the order is in production.

## Placements
A revision may hold up to 8 designs, such as a chest and a back. Each follows a line `place NAME HOOP`, and is measured from that hoop's center. NAME is 1 to 30 lowercase ASCII letters, digits or hyphens, and no two are the same. The rest of the line names a hoop in the catalog. Such a submission begins with `place`, and has no `hoop` in its address. A design without `place` is one placement named `main`. For example, dee would send this to `$order/revisions?fabric=denim&garments=40`:

    place chest small
    thread #1f3a93
    stitch 0 0
    stitch 3 4
    place back small
    thread #ffffff
    stitch 0 0
    stitch 3 5

- Placements share the fabric and the garments, and the price is of their total stitches. The limits on commands, threads and bytes cover them all together.
- Each is checked as it would be alone. The revision fails any check that a placement fails, and fails `sewing_time` if their seconds together pass the limit.
- The customer approves the whole revision once. Operators then try each placement, even two of the same sewing, in any order, and name it in the verdict's `placement`, which may be left out if there's only one. One rejection makes the order `rejected`, and leaves the other verdicts standing.
- A release covers every placement, so it waits until all of their trials are approved.

A revision's `placements` has each one's `name`, `hoop`, `colors`, `stitches`, `checks` and `trial`, in the order submitted. With one placement, the revision repeats those last five as its own. With several:

| The revision's | Is |
|-|-|
| `stitches`, `colors` | the total, and all of them in order |
| `hoop` | null |
| `checks` | only `failed` and the total `sewing_time` |
| `trial` | only `status`, which is `rejected` if any is, else `pending` if any is, else `approved` |

With `?placement=NAME`, `design` and `picture` give that placement alone, as if it had no `place` line, or 404 if there's none. That's also how they give a lone `main`. Otherwise the design has its `place` lines, ready to submit again, and the picture has the placements side by side, at their real sizes and under their names.

## Transferring an order
If an order was opened for the wrong account, a designer sends `{"customer":"bo"}` to `PUT /orders/:id/customer`. The new customer then sees it and all of its revisions, and to the earlier one it's like any other customer's order. It can be transferred again, or back. Naming the customer that it already has changes nothing.

- It keeps its id, title, `opened_at` and place in a list. Its revisions keep their numbers, designs, checks, prices and trials.
- The earlier customer's approval of the latest revision is dropped, even if the order is later transferred back. So an order that was `needs_trial` or `ready` is `needs_customer` again.
- A rejection stands, whoever gave it, until the design is submitted again.
- To anyone who isn't staff, a `customer_approval` that another account gave has only `status`, `revision` and `at`. Staff, and the account that gave it, see its `by` and `note` too.
- A transfer to anyone who is then an owner, a designer or an operator gets 400, as a name with no account does. An order can still be opened for one of them.
- An order in production can't change hands, and gets 409.

## Dismissing an owner, and getting a shop back
When one owner sends `{"designer":false,"operator":false}` to `PUT /staff/:name` for another, that account becomes an ordinary customer for good, from its next request. If it's the account that `OWNER_NAME` named at this start, the dismissal gets 409 `named_owner` and changes nothing. An owner who names themselves changes only their duties.

So if an owner's password is stolen or lost:
1. Restart the server with an `OWNER_NAME` that no account has, and a new `OWNER_PASSWORD` of at least 8 characters. Keep that name for later starts.
2. Log in as the new owner, and dismiss the old one.
3. Look through `GET /staff` and `GET /catalog`, and the orders that aren't yet in production, since what a thief did still stands. `GET /staff` lists only those who have a duty, so it may not show every owner.

## Routes
`REVISION` stands for `/orders/:id/revisions/:number`. Staff are the owners, designers and operators. They see every order, and a customer sees only their own.

| Route | Who | What |
|-|-|-|
| `POST /join`, `POST /login` | anyone | `name` and `password` give a bearer `token` |
| `POST /logout`, `POST /password` | signed in | The second takes `old_password` and `new_password` |
| `GET /catalog` | signed in | The hoops, fabrics and prices |
| `PUT` or `DELETE /hoops/:name` and `/fabrics/:name`, `PUT /prices` | owner | Keeps the catalog |
| `GET /staff`, `PUT /staff/:name` | owner | Appoints or dismisses someone |
| `POST /orders` | designer | Opens an order for a `customer`, with a `title` |
| `GET /orders?stage=&limit=&from=` | staff, customer | Newest first. Pass a page's `next` as `from` |
| `GET /orders/:id` | staff, customer | Its stage, and once it's in production, the final price |
| `PUT /orders/:id/customer` | designer | Transfers the order to another `customer`, and answers with the order |
| `POST /orders/:id/revisions?fabric=&hoop=&garments=` | designer | The body is the design. Leave out `hoop` if it has `place` lines |
| `GET REVISION`, `REVISION/design`, `REVISION/picture` | staff, customer | Its checks, price and approvals; its commands; an SVG |
| `POST REVISION/approval` | customer | `approved`, true or false, and an optional `note` |
| `POST REVISION/trial` | operator | The same, for the trial of a `placement` |
| `POST REVISION/production` | operator | Releases it for sewing. It takes no body, or `{}`. Any other body, or any query, even a bare `?`, gets 400 |
| `GET /healthz` | anyone | Whether the server is up |

An order's stage is `needs_design`, `failed_checks`, `needs_customer`, `needs_trial`, `rejected`, `outdated`, `ready` or `in_production`. A step that's out of turn gets 409, with the stage as its `error`, or `superseded` if there's a newer revision and it doesn't take back an approval that was kept.

If the owner changes or removes the fabric or any hoop of an order that isn't in production, it has `"outdated":true` until the design is submitted again or the change is undone. Meanwhile:
- Its stage is `outdated` in place of `needs_customer`, `needs_trial` or `ready`, so `GET /orders?stage=outdated` lists what to submit again. One that's `failed_checks` or `rejected` keeps that stage.
- Its latest revision's `steps_left` begins with `shop_checks`. Its `checks` still shows the limits that it was submitted under.
- It can be rejected, but not approved or released. The customer waits too, because submitting again may change the price.
- The approvals that it has aren't lost. They count again if the change is undone, and a new revision keeps or repeats them by the table above.

A write may have an `idempotency-key` header, and a retry within a day then gets the first reply. That doesn't cover the four routes for accounts, so if the reply to one of those is lost, log in. A customer whose order has since been transferred gets 404 instead, and someone who has since been dismissed or lost a duty may be refused too.

## Limits to know about
- **The shop checks don't see a loop of thread.** A stitch is as long as the straight line between its holes, so an untrimmed jump 40 mm out and back passes as a 1 mm stitch. Look for loops at the trial.
- **Whoever joins first gets a name,** and two names can look alike. So ask the customer for theirs before you open an order. The wrong account sees the order until you transfer it, which you have to do before it goes to production.
- **A hoop's or a fabric's name can't have a slash,** even as `%2F`. So write "65-35 twill" for "65/35 twill".
- **Nothing can tell a designer's second account from a customer's.** A designer who joins under another name can transfer an order to it and approve it there. So can one who is also an owner, with a colleague whom they dismiss first.
