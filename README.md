# Embroidery proof approval

An HTTP service that measures embroidery designs stitch by stitch, and takes them through shop checks, the customer's approval and a trial sewing before production. For each revision, it decides which of those steps must be repeated.

## Running it
Build it with `stet build`, and start it with the name and password of the shop's owner, whose account it makes at the first start:

    OWNER_NAME=olga OWNER_PASSWORD='a long password' tmp/main

It listens on 127.0.0.1:8080 and keeps its data in data/. `HOST`, `PORT` and `DATA` change those.

## An order, from start to finish
```sh
url=127.0.0.1:8080
field() { sed "s/.*\"$1\":\"\([^\"]*\)\".*/\1/"; }
token() { curl -s $url$1 --json "{\"name\":\"$2\",\"password\":\"a long password\"}" | field token; }
olga=$(token /login olga) dee=$(token /join dee) otto=$(token /join otto) ann=$(token /join ann)
as() { who=$1 route=$2; shift 2; curl -s -w '\n' -H "Authorization: Bearer $who" "$url$route" "$@"; }

# The owner appoints the staff and fills the catalog.
as $olga /staff/dee -X PUT --json '{"designer":true,"operator":false}'
as $olga /staff/otto -X PUT --json '{"designer":false,"operator":true}'
as $olga /hoops/small -X PUT --json '{"width_mm":100,"height_mm":100}'
as $olga /fabrics/denim -X PUT --json '{"max_design_mm":300,"max_stitch_mm":7,
  "max_stitches_per_patch":20,"max_sewing_minutes":90,"stitches_per_minute":750}'
as $olga /prices -X PUT --json '{"per_order":25,"per_garment":2,"per_thousand_stitches":1.25}'

# The designer submits, the customer approves, and the operator approves a trial.
order=/orders/$(as $dee /orders --json '{"customer":"ann","title":"Team jackets"}' | field id)
submit() { as $dee "$order/revisions?fabric=denim&hoop=small&garments=40" --data-binary @-; }
printf 'thread #1f3a93\nstitch 0 0\nstitch 3 4\nstitch 6 0\n' | submit
as $ann $order/revisions/1/picture
as $ann $order/revisions/1/approval --json '{"approved":true}'
as $otto $order/revisions/1/trial --json '{"approved":true,"note":"Lies flat"}'

# The same in red has "steps_left":["customer_approval"], and then goes to production.
printf 'thread #c0392b\nstitch 0 0\nstitch 3 4\nstitch 6 0\n' | submit
as $ann $order/revisions/2/approval --json '{"approved":true}'
as $otto $order/revisions/2/production -X POST
```

## Designs
A design is plain text, with one command on each line, and it begins with a thread. Blank lines, and lines that begin with `//`, are skipped. Positions are millimeters from the hoop's center, with at most one decimal place. x goes right, and y goes up.

| Command | Meaning |
|-|-|
| `thread #RRGGBB` | Cut the thread, and change to this color |
| `stitch X Y` | Go there and put the needle through the cloth |
| `jump X Y` | Go there without a stitch, pulling the thread along |
| `trim` | Cut the thread |

Every revision gets five shop checks. Its `checks` shows each measurement beside its limit, and where the worst faults are.

| Check | It fails if |
|-|-|
| `hoop` | a stitch or a jump goes outside the hoop |
| `size` | the stitches are wider or taller than the fabric allows |
| `long_stitches` | the uncut thread between two holes is longer than the fabric allows, even across jumps |
| `crowded_patches` | a square of 2 mm by 2 mm, wherever it lies, has more holes than the fabric allows |
| `sewing_time` | one garment takes longer than the fabric allows, at the fabric's speed |

The price is `per_order + garments × (per_garment + stitches × per_thousand_stitches / 1000)`, rounded once, to the nearest cent.

A revision keeps an approval of the one before it, unless this table says to repeat it. Its `steps_left` lists what it still needs.

| What changed | Customer | Trial |
|-|-|-|
| Thread colors, the number of garments, or the price | again | kept |
| The hoop, or the fabric's speed | kept | again |
| Any move, or the choice of fabric | again | again |

## Routes
`REVISION` stands for `/orders/:id/revisions/:number`. Staff are the owner, designers and operators. They see every order, and a customer sees only their own.

| Route | Who | What |
|-|-|-|
| `POST /join`, `POST /login` | anyone | `name` and `password` give a bearer `token` |
| `POST /logout`, `POST /password` | signed in | The second takes `old_password` and `new_password` |
| `GET /catalog` | signed in | The hoops, fabrics and prices |
| `PUT` or `DELETE /hoops/:name` and `/fabrics/:name`, `PUT /prices` | owner | Keeps the catalog |
| `GET /staff`, `PUT /staff/:name` | owner | Appoints or dismisses someone |
| `POST /orders` | designer | Opens an order for a `customer`, with a `title` |
| `GET /orders?stage=&limit=&from=` | staff, customer | Newest first. Pass a page's `next` as `from` |
| `GET /orders/:id` | staff, customer | Its stage, and once it's in production, the final price |
| `POST /orders/:id/revisions?fabric=&hoop=&garments=` | designer | The body is the design |
| `GET REVISION`, `REVISION/design`, `REVISION/picture` | staff, customer | Its checks, price and approvals; its commands; an SVG |
| `POST REVISION/approval` | customer | `approved`, true or false, and an optional `note` |
| `POST REVISION/trial` | operator | The same, for the trial |
| `POST REVISION/production` | operator | Releases it for sewing |
| `GET /healthz` | anyone | Whether the server is up |

An order's stage is `needs_design`, `failed_checks`, `needs_customer`, `needs_trial`, `rejected`, `ready` or `in_production`. A step that's out of turn gets 409, with the stage as its `error`, or `superseded` if there's a newer revision. If the owner changes or removes the hoop or the fabric, the order is `outdated`, and can't be released until the design is submitted again. A write may have an `idempotency-key` header, which makes it safe to retry.

## What's proved, and what's tested
Proved, for every input and every route, taking the store and sign-in on trust:
- A design passes the hoop check exactly when each of its stitches and jumps is inside the hoop.
- An order goes to production only by an operator, with all five checks passed, both approvals, and its hoop and fabric still as they are in the catalog. After that it never changes. A revision is never edited or lost.
- An approval was given by the order's customer, or for a trial by an operator, either of this revision or of an earlier one that's the same in all that the table above lists. Moves are compared by a SHA-256 fingerprint, and it's only tested that different moves get different ones.
- A change of thread color alone needs the customer again, and keeps an approved trial.
- A revision's price is the formula's, for its exact number of stitches, to the nearest cent. An order in production shows that revision's price and count.
- The lookups that the routes use give an order, a revision or a design only to staff or to the order's customer.

Checked at run time, on every release to production: the stored moves, which the operator downloads, fit the hoop and have as many stitches as were priced.

Only tested:
- Reading a design, drawing it, and the measurements behind the other four checks. Crowding is compared with a count of every square.
- That only the owner changes the catalog and the staff, which is also checked on every write, and that only a designer opens orders and submits.
- Races between people, and crashes, power failures and full disks while a revision is saved.
- Designs of the largest size, which test/run.stet takes through the built server.
