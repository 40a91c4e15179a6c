// What one revision proposes to sew, with its measurements and its price.
import codec
import sha256
import server/store
import ./catalog { Count, Fabric, Hoop, Money, Prices }
import ./checks { Check, Report }
import ./design { Color, Move, Placed, PlacementName }

// What the designer chose for all placements. It copies the catalog's entries, which the owner may
// change later.
pub data Terms { fabric_name: Text, fabric: Fabric, prices: Prices, garments: Count }

// One design in its hoop. Only this module makes one, so the report is always that of the
// fingerprinted moves.
pub type Placement {
  pub readonly name: PlacementName,
  pub readonly hoop_name: Text,
  pub readonly hoop: Hoop,
  pub readonly fingerprint: Text,
  pub readonly colors: List<Color>,
  pub readonly report: Report,
}

pub Placement is store.Row, Equal

fn Placement.new(placed: Placed, hoop: Hoop, fabric: Fabric) -> Placement {
  claim result.is_of(placed, fabric) and result.hoop == hoop

  Placement {
    name: placed.name,
    hoop_name: placed.hoop_name,
    hoop,
    fingerprint: fingerprint(placed.design.moves),
    colors: placed.design.colors,
    report: checks.inspect(placed.design.moves, fabric),
  }
}

// Whether its fingerprint, its stitch count, its time and its checks are those of these moves.
pub spec fn Placement.describes(self, moves: [Move], fabric: Fabric) -> Bool {
  opaque
  moves.size <= design.max_moves
    and @fingerprint == fingerprint(moves)
    and @colors.size == moves.count(move => move is :change_thread)
    and @report.stitches == moves.count(move => move is :stitch(_))
    and checks.is_time_for(@report.sewing_seconds, moves, fabric)
    and every check: Check {
      @passes(check, fabric) == checks.is_met(check, moves, @hoop, fabric)
    }
}

pub spec fn Placement.is_of(self, placed: Placed, fabric: Fabric) -> Bool {
  @name == placed.name
    and @hoop_name == placed.hoop_name
    and @colors == placed.design.colors
    and @describes(placed.design.moves, fabric)
}

pub type Placements = List<Placement>
  where 1 <= it.size <= design.max_placements and have_own_names(it)

fn have_own_names(placements: [Placement]) -> Bool {
  every at in 0..placements.size {
    every earlier in 0..at { placements[earlier].name != placements[at].name }
  }
}

// Only this module makes one, so the price is always that of the placements' stitches.
pub type Proposal {
  pub readonly terms: Terms,
  pub readonly placements: Placements,
  pub readonly price: Money,
}

pub Proposal is Equal

// Each design goes in the hoop that has the same position in `hoops`.
pub fn Proposal.new(designs: [Placed], hoops: [Hoop], terms: Terms) -> Proposal {
  require hoops.size == designs.size
  claim result.terms == terms and result.hoops() == hoops and result.is_of(designs)

  placements = List.filled_by(designs.size, at => Placement(designs[at], hoops[at], terms.fabric))
  priced(placements, terms)
}

pub fn Proposal.hoops(self) -> List<Hoop> { @placements.map(placement => placement.hoop) }

pub spec fn Proposal.is_of(self, designs: [Placed]) -> Bool {
  @placements.size == designs.size
    and @has_exact_price()
    and every at, placement in @placements { placement.is_of(designs[at], @terms.fabric) }
}

// Designs with their proposal, so that one design's moves can't be saved with another's report.
pub type Submission { pub readonly designs: List<Placed>, pub readonly proposal: Proposal }
  claim @proposal.is_of(@designs)

pub fn Submission.new(take designs: List<Placed>, hoops: [Hoop], terms: Terms) -> Submission {
  require hoops.size == designs.size
  claim result.designs == designs
  claim result.proposal.terms == terms and result.proposal.hoops() == hoops

  proposal = Proposal(designs, hoops, terms)
  Submission { designs, proposal }
}

// The same designs on other terms. They're measured again only for another fabric or hoop.
pub fn Submission.under(self, hoops: [Hoop], terms: Terms) -> Submission {
  require hoops.size == @designs.size
  claim result.designs == @designs
  claim result.proposal.terms == terms and result.proposal.hoops() == hoops

  if terms.fabric != @proposal.terms.fabric or hoops != @proposal.hoops() {
    return Submission(@designs, hoops, terms)
  }

  Submission { designs: @designs, proposal: priced(@proposal.placements, terms) }
}

// The same for two designs that differ only in their colors, comments or spacing. It's taken of
// numbers chosen here, and not of a library's encoding, since later releases have to agree with it.
pub fn fingerprint(moves: [Move]) -> Text {
  require moves.size <= design.max_moves
  claim never panics

  var encoded = List<u8>()
  for move in moves {
    (kind, x, y): (u8, Int, Int) = match move {
      :stitch(to) => ('s', to.x, to.y)
      :jump(to) => ('j', to.x, to.y)
      :trim => ('t', 0, 0)
      :change_thread => ('c', 0, 0)
    }

    encoded.push(kind)
    encoded.put_be16(u16(x + design.max_coordinate))
    encoded.put_be16(u16(y + design.max_coordinate))
  }

  codec.hex(sha256.sha256(encoded))
}

// ## Shop checks

pub fn Placement.passes(self, check: Check, fabric: Fabric) -> Bool {
  @report.passes(check, @hoop, fabric)
}

// Each placement is checked as it would be alone, and the time also for all of them together.
pub fn Proposal.passes(self, check: Check) -> Bool {
  spec seconds = @placements.sum(placement => placement.report.sewing_seconds)
  claim never panics
  claim result
    == ((check != :sewing_time or seconds <= 60 * @terms.fabric.max_sewing_minutes)
      and every placement in @placements { placement.passes(check, @terms.fabric) })

  @placements.all(placement => placement.passes(check, @terms.fabric))
    and (check != :sewing_time or @sewing_seconds() <= @terms.fabric.max_sewing_minutes * 60)
}

pub fn Proposal.sewing_seconds(self) -> i128 {
  @placements.sum(placement => i128(placement.report.sewing_seconds))
}

pub fn Proposal.passes_checks(self) -> Bool {
  claim result == every check: Check { @passes(check) }

  Check.all.all(check => @passes(check))
}

// ## Price

fn priced(take placements: Placements, terms: Terms) -> Proposal {
  claim result.placements == placements and result.terms == terms and result.has_exact_price()

  total = price(placements.sum(placement => placement.report.stitches), terms)
  Proposal { terms, placements, price: total }
}

pub fn Proposal.stitches(self) -> Int {
  claim every designs: List<Placed> {
    if @is_of(designs) {
      result == designs.sum(placed => placed.design.moves.count(move => move is :stitch(_)))
    }
  }

  @placements.sum(placement => placement.report.stitches)
}

pub spec fn Proposal.has_exact_price(self) -> Bool {
  stitches = @placements.sum(placement => placement.report.stitches)
  is_exact_price(@price, stitches, @terms.garments, @terms.prices)
}

// The stitches of the whole order are priced together, so there's one rounding, to the nearest
// cent.
fn price(stitches: Int, terms: Terms) -> Money {
  require 0 <= stitches <= design.max_moves
  claim is_exact_price(result, stitches, terms.garments, terms.prices)

  Prices { per_order, per_garment, per_thousand_stitches } = terms.prices
  sewing = (stitches * terms.garments * per_thousand_stitches.units + 500) / 1_000
  Money.units(per_order.units + per_garment.units * terms.garments + sewing)
}

// Whether `total` is within half a cent of what the stitches cost. This counts thousandths of a
// cent.
pub spec fn is_exact_price(total: Money, stitches: Int, garments: Int, prices: Prices) -> Bool {
  garment = 1_000 * prices.per_garment.units + stitches * prices.per_thousand_stitches.units
  exact = 1_000 * prices.per_order.units + garments * garment
  -500 < 1_000 * total.units - exact <= 500
}

// ## What each approval covers

// The customer approves how it looks and what it costs. Neither a hoop nor the order of the
// placements changes those.
pub fn Proposal.has_same_look_and_price(self, other: Proposal) -> Bool {
  @has_every_look_of(other)
    and other.has_every_look_of(self)
    and @terms.fabric_name == other.terms.fabric_name
    and @terms.garments == other.terms.garments
    and @price == other.price
}

fn Proposal.has_every_look_of(self, other: Proposal) -> Bool {
  other.placements.all(theirs => @placements.any(ours => {
    ours.name == theirs.name
      and ours.fingerprint == theirs.fingerprint
      and ours.colors == theirs.colors
  }))
}

// A trial shows how the machine sews. Names, colors, quantities and prices don't change that.
pub data Sewing { fingerprint: Text, fabric_name: Text, speed: Count, hoop_name: Text, hoop: Hoop }

pub fn Proposal.sewing(self, at: Size) -> Sewing {
  require at < @placements.size

  Placement { fingerprint: moves, hoop_name, hoop, .. } = @placements[at]
  Sewing {
    fingerprint: moves,
    fabric_name: @terms.fabric_name,
    speed: @terms.fabric.stitches_per_minute,
    hoop_name,
    hoop,
  }
}

// ## Proposals that were saved before there were placements

pub Proposal is store.Row {
  version = 2

  fn upgrade(take old: ProposalV1) -> Proposal {
    TermsV1 { fabric_name, fabric, hoop_name, hoop, prices, garments } = old.terms
    only = Placement {
      name: design.main_name,
      hoop_name,
      hoop,
      fingerprint: old.fingerprint,
      colors: old.colors,
      report: old.report,
    }

    terms = Terms { fabric_name, fabric, prices, garments }
    Proposal { terms, placements: [only], price: old.price }
  }
}

data ProposalV1 {
  fingerprint: Text,
  colors: List<Color>,
  terms: TermsV1,
  report: Report,
  price: Money,
}

pub ProposalV1 is store.Row

data TermsV1 {
  fabric_name: Text,
  fabric: Fabric,
  hoop_name: Text,
  hoop: Hoop,
  prices: Prices,
  garments: Count,
}
