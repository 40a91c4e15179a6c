// Values that several modules' tests share.
import ./catalog { Fabric, Hoop, Length, Prices }
import ./design { Design, Placed, PlacementName }
import ./order { Approval, Decision, Order, Remark, Signature }
import ./proposal { Proposal, Terms }

pub const hoop = Hoop { width_mm: 100, height_mm: 60 }

pub const fabric = Fabric {
  max_design_mm: 80,
  max_stitch_mm: 5,
  max_stitches_per_patch: 4,
  max_sewing_minutes: 2,
  stitches_per_minute: 60,
}

pub const prices = Prices { per_order: 25, per_garment: 2, per_thousand_stitches: 1.25 }

pub const terms = Terms { fabric_name: "denim", fabric, prices, garments: 40 }

pub const leaf = "thread #008000\nstitch 0 0\nstitch 3 0\nthread #a52a2a\nstitch 6 0\nstitch 9 0\n"
pub const dot = "thread #000000\nstitch 20 0\n"

// The text has no `place` line.
pub fn parse_design(text: Str) -> Design {
  :plain(only) = design.parse(text) else panic("it has no `place` line")
  only
}

// The commands are separated by semicolons, and follow a black thread.
pub fn parse_in_black(commands: Str) -> Design {
  parse_design("thread #000000\n" + commands.replace(";", "\n"))
}

// A text that has no `place` line is a lone `main`, in that hoop.
pub fn parse_placements(text: Str, hoop_name: Str = "small") -> List<Placed> {
  match design.parse(text) {
    :plain(only) => [Placed { name: design.main_name, hoop_name, design: only }]
    :placed(designs) => designs
  }
}

pub fn proposal_of(
  text: Str,
  chosen: Terms = terms,
  hoop_name: Str = "small",
  size: Hoop = hoop,
) -> Proposal {
  designs = parse_placements(text, hoop_name)
  Proposal(designs, designs.map(_ => size), chosen)
}

// Each has a name, a hoop's width and a design.
pub fn placed(parts: [(PlacementName, Length, Str)], chosen: Terms = terms) -> Proposal {
  designs = parts.map(((name, width, text)) => {
    Placed { ..parse_placements(text, "{width} wide")[0], name }
  })

  Proposal(designs, parts.map(part => Hoop { width_mm: part.1, height_mm: 60 }), chosen)
}

// The approvals of a revision that has one placement.
pub const approvals: List<Approval> = [:customer, :trial(0)]

pub fn signed(name: Str, minute: Int = 0) -> Signature {
  Signature { name, at: Moment.from_seconds(minute * 60) }
}

pub fn new_order() -> Order {
  Order { customer_id: "ann", customer_name: "ann", title: "Jackets", opened_at: Moment.epoch() }
}

pub fn remark(name: Str = "someone") -> Remark { Remark { by: signed(name), note: "" } }

pub fn decided(revision: Int, name: Str = "someone") -> Decision {
  Decision { revision, by: signed(name), note: "" }
}

pub fn submitted(text: Str) -> Order {
  var row = new_order()
  _ = row.revise(proposal_of(text), signed("dee"))
  row
}

pub fn approved(text: Str) -> Order {
  var row = submitted(text)
  row.approve(1, :customer, remark(), is_outdated: false)
  row.approve(1, :trial(0), remark(), is_outdated: false)
  row
}
