// A plain model of one order, written from README.md and NOTES.md. It calls none of the service's
// code, and main.tests compares the server with it.

pub type Shape = short | long | outside  // The last doesn't fit the small hoop.
pub type Thread = red | blue
pub type Cloth = denim | twill
pub type Frame = small | large
pub type Garments = Int where 1 <= it <= 2

// What the designer sends.
pub data Draft {
  shape: Shape = :short,
  thread: Thread = :red,
  cloth: Cloth = :denim,
  frame: Frame = :small,
  garments: Garments = 1,
}

pub fn Draft.color(self) -> Text {
  if @thread == :red { "#ff0000" } else { "#0000ff" }
}

pub fn Draft.text(self) -> Text {
  ending = match @shape {
    :short => ""
    :long => "stitch 6.0 0.0\n"
    :outside => "jump 0.0 40.0\n"
  }

  "thread {@color()}\nstitch 0.0 0.0\nstitch 3.0 0.0\n{ending}"
}

// What the owner changes. The other prices are 2 for a garment and a cent for a stitch.
pub data Catalog { per_order: Int = 25, small_width: Int = 100, denim_speed: Int = 60 }

pub type Answer = pending | approved | rejected
pub data Version { draft: Draft, catalog: Catalog, customer: Answer, trial: Answer }

pub fn Version.cents(self) -> Int {
  stitches = if @draft.shape == :long { 3 } else { 2 }
  100 * @catalog.per_order + @draft.garments * (200 + stitches)
}

fn Version.fails_checks(self) -> Bool { @draft.shape == :outside and @draft.frame == :small }

// Whether the hoop and the fabric that it uses are the same in this catalog.
fn Version.is_current_in(self, catalog: Catalog) -> Bool {
  (@draft.frame != :small or @catalog.small_width == catalog.small_width)
    and (@draft.cloth != :denim or @catalog.denim_speed == catalog.denim_speed)
}

pub data Model {
  catalog: Catalog = Catalog {},
  versions: List<Version> = [],
  is_sewn: Bool = false,
}

pub const stages: List<Text> = [
  "needs_design", "failed_checks", "rejected", "outdated", "needs_customer", "needs_trial", "ready",
  "in_production",
]

pub fn Model.stage(self) -> Text {
  if @is_sewn { return "in_production" }
  latest = @versions.last() else return "needs_design"
  if latest.fails_checks() { return "failed_checks" }
  if latest.customer == :rejected or latest.trial == :rejected { return "rejected" }
  if @is_outdated() { return "outdated" }
  if latest.customer == :pending { return "needs_customer" }
  if latest.trial == :pending { "needs_trial" } else { "ready" }
}

pub fn Model.is_outdated(self) -> Bool {
  not @is_sewn and @versions.last() is some(latest) and not latest.is_current_in(@catalog)
}

pub fn Model.steps_left(self, number: Int) -> List<Text> {
  version = @versions[number - 1]
  var steps = List<Text>()
  if version.fails_checks() or (number == @versions.size and @is_outdated()) {
    steps.push("shop_checks")
  }

  if version.customer != :approved { steps.push("customer_approval") }
  if version.trial != :approved { steps.push("trial") }
  steps
}

// The error of a 409 for a step on that revision.
pub fn Model.conflict(self, number: Int) -> Text {
  if number < @versions.size { "superseded" } else { @stage() }
}

// Each of these steps returns the status of the reply.

pub fn Model.submit(edit self, draft: Draft) -> Int {
  if @is_sewn { return 409 }
  var next = Version { draft, catalog: @catalog, customer: :pending, trial: :pending }
  if @versions.last() is some(was)
      and was.draft.shape == draft.shape
      and was.draft.cloth == draft.cloth {
    same_look = was.draft.thread == draft.thread and was.draft.garments == draft.garments
    if was.customer == :approved and same_look and was.cents() == next.cents() {
      next.customer = :approved
    }

    if was.trial == :approved and was.draft.frame == draft.frame and was.is_current_in(@catalog) {
      next.trial = :approved
    }
  }

  @versions.push(next)
  201
}

pub fn Model.decide(edit self, number: Int, is_trial: Bool, is_approved: Bool) -> Int {
  if number < 1 or number > @versions.size { return 404 }
  if number < @versions.size or @is_sewn { return 409 }
  is_due = @stage() == if is_trial { "needs_trial" } else { "needs_customer" }
  edit latest = @versions[number - 1]
  edit answer = if is_trial { latest.trial } else { latest.customer }
  if answer == :rejected or (is_approved and not is_due) { return 409 }
  answer = if is_approved { :approved } else { :rejected }
  200
}

pub fn Model.release(edit self, number: Int) -> Int {
  if number < 1 or number > @versions.size { return 404 }
  if number < @versions.size or @stage() != "ready" { return 409 }
  @is_sewn = true
  200
}
