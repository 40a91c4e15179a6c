// Plain models of one order and of the staff, written from README.md and NOTES.md. They call none
// of the service's code, and the `against_` files in scenes/ compare the server with them.

pub type Shape = short | long | outside  // The last doesn't fit the small hoop.
pub type Thread = red | blue
pub type Cloth = denim | twill  // Twill allows the time for two placements, but not three.
pub type Frame = small | large
pub type Garments = Int where 1 <= it <= 2

pub type Spot = main | left | right

pub data Piece {
  spot: Spot = :main,
  shape: Shape = :short,
  thread: Thread = :red,
  frame: Frame = :small,
}

pub fn Piece.color(self) -> Text {
  if @thread == :red { "#ff0000" } else { "#0000ff" }
}

pub fn Piece.text(self) -> Text {
  ending = match @shape {
    :short => ""
    :long => "stitch 6.0 0.0\n"
    :outside => "jump 0.0 40.0\n"
  }

  "thread {@color()}\nstitch 0.0 0.0\nstitch 3.0 0.0\n{ending}"
}

// What the designer sends.
pub data Draft { pieces: List<Piece> = [Piece {}], cloth: Cloth = :denim, garments: Garments = 1 }

pub fn Draft.find(self, spot: Spot) -> Size? { @pieces.find_where(piece => piece.spot == spot) }

fn Draft.is_plain(self) -> Bool { @pieces.map(piece => piece.spot) == [:main] }

pub fn Draft.text(self) -> Text {
  if @is_plain() { return @pieces[0].text() }
  @pieces.map(piece => "place {piece.spot} {piece.frame}\n{piece.text()}").join("")
}

pub fn Draft.choices(self) -> Text {
  hoop = if @is_plain() { "&hoop={@pieces[0].frame}" } else { "" }
  "fabric={@cloth}&garments={@garments}{hoop}"
}

fn Draft.looks(self) -> List<Text> {
  @pieces.map(piece => "{piece.spot} {piece.shape} {piece.thread}").sorted()
}

// What the owner changes. The other prices are 2 for a garment and a cent for a stitch.
pub data Catalog { per_order: Int = 25, small_width: Int = 100, denim_speed: Int = 60 }

pub type Answer = pending | approved | rejected

// Verdicts are numbered as they're given, and one that's kept keeps its number.
pub data Verdict { answer: Answer = :pending, note: Text = "", serial: Int = 0 }

pub data Version { draft: Draft, catalog: Catalog, customer: Verdict, trials: List<Verdict> }

pub fn Version.cents(self) -> Int {
  stitches = @draft.pieces.sum(piece => if piece.shape == :long { 3 } else { 2 })
  100 * @catalog.per_order + @draft.garments * (200 + stitches)
}

pub fn Version.trial(self) -> Answer {
  answers = @trials.map(trial => trial.answer)
  if answers.has(:rejected) {
    :rejected
  } else if answers.has(:pending) {
    :pending
  } else {
    :approved
  }
}

fn Version.fails_checks(self) -> Bool {
  @draft.pieces.any(piece => piece.shape == :outside and piece.frame == :small)
    or (@draft.cloth == :twill and @draft.pieces.size == 3)
}

// The piece's moves, with its hoop and its fabric as this catalog has them.
fn Version.sewing(self, piece: Piece, catalog: Catalog) -> Text {
  width = if piece.frame == :small { catalog.small_width } else { 200 }
  speed = if @draft.cloth == :denim { catalog.denim_speed } else { 60 }
  "{piece.shape} in {piece.frame} {width} on {@draft.cloth} {speed}"
}

// Whether the hoops and the fabric that it uses are the same in this catalog.
fn Version.is_current_in(self, catalog: Catalog) -> Bool {
  @draft.pieces.all(piece => @sewing(piece, @catalog) == @sewing(piece, catalog))
}

fn Version.trial_for(self, spot: Spot, sewing: Str) -> Verdict {
  all = List.filled_by(@trials.size, at => (@draft.pieces[at], @trials[at]))
  same = all.filter(((piece, _)) => @sewing(piece, @catalog) == sewing)
  if same.any(((_, trial)) => trial.answer == :rejected) { return Verdict {} }
  good = same.filter(((_, trial)) => trial.answer == :approved)
  if good.first_where(((piece, _)) => piece.spot == spot) is some((_, own)) { return own }
  if good.first() is some((_, first)) { first } else { Verdict {} }
}

pub type Account = ann | bo | dee | otto | olga  // The last three are staff.

pub data Model {
  customer: Account = :ann,
  catalog: Catalog = Catalog {},
  versions: List<Version> = [],
  verdicts_given: Int = 0,
  is_sewn: Bool = false,
}

pub const stages: List<Text> = [
  "needs_design", "failed_checks", "rejected", "outdated", "needs_customer", "needs_trial", "ready",
  "in_production",
]

pub fn Model.stage(self) -> Text {
  if @is_sewn { return "in_production" }
  latest = @versions.last() else return "needs_design"
  if latest.fails_checks() { return "failed_checks" }
  if latest.customer.answer == :rejected or latest.trial() == :rejected { return "rejected" }
  if @is_outdated() { return "outdated" }
  if latest.customer.answer == :pending { return "needs_customer" }
  if latest.trial() == :pending { "needs_trial" } else { "ready" }
}

pub fn Model.is_outdated(self) -> Bool {
  not @is_sewn and @versions.last() is some(latest) and not latest.is_current_in(@catalog)
}

pub fn Model.steps_left(self, number: Int) -> List<Text> {
  version = @versions[number - 1]
  var steps = List<Text>()
  if version.fails_checks() or (number == @versions.size and @is_outdated()) {
    steps.push("shop_checks")
  }

  if version.customer.answer != :approved { steps.push("customer_approval") }
  if version.trial() != :approved { steps.push("trial") }
  steps
}

// The error of a 409 for a step on that revision.
pub fn Model.conflict(self, number: Int) -> Text {
  if number < @versions.size { "superseded" } else { @stage() }
}

// Each of these steps returns the status of the reply.

pub fn Model.submit(edit self, draft: Draft) -> Int {
  if @is_sewn { return 409 }
  trials = draft.pieces.map(_ => Verdict {})
  var next = Version { draft, catalog: @catalog, customer: Verdict {}, trials }
  if @versions.last() is some(was) {
    same_look = was.draft.looks() == draft.looks() and was.draft.cloth == draft.cloth
    same_bill = was.draft.garments == draft.garments and was.cents() == next.cents()
    if was.customer.answer == :approved and same_look and same_bill { next.customer = was.customer }
    next.trials = draft.pieces.map(piece => was.trial_for(piece.spot, next.sewing(piece, @catalog)))
  }

  @versions.push(next)
  201
}

// A trial may name a placement.
pub type Step = customer | trial(Spot?)

pub fn Model.decide(edit self, number: Int, step: Step, is_approved: Bool, note: Str) -> Int {
  if number < 1 or number > @versions.size { return 404 }
  draft = @versions[number - 1].draft
  tried: Size? = match step {
    :customer => none
    :trial(some(spot)) => some(draft.find(spot) else return 400)
    :trial(none) => if draft.pieces.size == 1 { 0 } else { return 400 }
  }

  if @is_sewn { return 409 }
  named = @versions[number - 1]
  was = if tried is some(at) { named.trials[at] } else { named.customer }
  @verdicts_given += 1
  answer: Answer = if is_approved { :approved } else { :rejected }
  given = Verdict { answer, note, serial: @verdicts_given }
  if number < @versions.size {
    return if not is_approved and was.answer == :approved { @take_back(was, given) } else { 409 }
  }

  is_due = @stage() == if step == :customer { "needs_customer" } else { "needs_trial" }
  if was.answer == :rejected or (is_approved and (was.answer == :approved or not is_due)) {
    return 409
  }

  edit latest = @versions[number - 1]
  if tried is some(at) { latest.trials[at] = given } else { latest.customer = given }
  200
}

fn Model.take_back(edit self, approval: Verdict, rejection: Verdict) -> Int {
  edit latest = @versions[@versions.size - 1]
  if latest.customer != approval and not latest.trials.has(approval) { return 409 }
  if latest.customer == approval { latest.customer = rejection }
  for edit trial in latest.trials {
    if trial == approval { trial = rejection }
  }

  200
}

pub fn Model.release(edit self, number: Int) -> Int {
  if number < 1 or number > @versions.size { return 404 }
  if number < @versions.size or @stage() != "ready" { return 409 }
  @is_sewn = true
  200
}

pub fn Model.transfer_to(edit self, customer: Account) -> Int {
  if customer == @customer { return 200 }
  if customer is :dee | :otto | :olga { return 400 }
  if @is_sewn { return 409 }
  @customer = customer
  if edit @versions.last() is some(latest) and latest.customer.answer == :approved {
    latest.customer = Verdict {}
  }

  200
}

// ## The staff

pub type Person = olga | olive | pia | dee
pub data Standing { is_owner: Bool = false, designer: Bool = false, operator: Bool = false }

pub data Roster {
  accounts: Map<Person, Standing>,
  named: Person,  // by OWNER_NAME, at the latest start
}

// Returns whether the server starts.
pub fn Roster.restart(edit self, named: Person) -> Bool {
  if not @accounts.has(named) { @accounts[named] = Standing { is_owner: true } }
  if not @accounts[named].is_owner { return false }
  @named = named
  true
}

// Returns the status of the reply.
pub fn Roster.appoint(edit self, by: Person, whom: Person, designer: Bool, operator: Bool) -> Int {
  if @accounts.get(by)?.is_owner != true { return 403 }
  was_owner = @accounts.get(whom)?.is_owner else return 404
  is_ousted = was_owner and by != whom and not designer and not operator
  if is_ousted and whom == @named { return 409 }
  @accounts[whom] = Standing { is_owner: was_owner and not is_ousted, designer, operator }
  200
}
