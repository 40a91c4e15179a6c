// What one revision proposes to sew, with its measurements and its price.
import codec
import sha256
import server/store
import ./catalog { Count, Fabric, Hoop, Money, Prices }
import ./checks { Check, Report }
import ./design { Color, Design, Move }

// What the designer chose. It copies the catalog's entries, which the owner may change later.
pub data Terms {
  fabric_name: Text,
  fabric: Fabric,
  hoop_name: Text,
  hoop: Hoop,
  prices: Prices,
  garments: Count,
}

// Only this module makes one, so the report and the price are always those of the fingerprinted
// moves.
pub type Proposal {
  pub readonly fingerprint: Text,
  pub readonly colors: List<Color>,
  pub readonly terms: Terms,
  pub readonly report: Report,
  pub readonly price: Money,
}

pub Proposal is store.Row, Equal

pub fn Proposal.new(design: Design, terms: Terms) -> Proposal {
  claim result.terms == terms and result.colors == design.colors
  claim result.describes(design.moves)

  report = checks.inspect(design.moves, terms.fabric)
  Proposal {
    fingerprint: fingerprint(design.moves),
    colors: design.colors,
    terms,
    report,
    price: price(report.stitches, terms),
  }
}

// Whether its fingerprint, its stitch count, its checks and its price are those of these moves.
pub spec fn Proposal.describes(self, moves: [Move]) -> Bool {
  opaque
  stitches = moves.count(move => move is :stitch(_))
  moves.size <= design.max_moves
    and @fingerprint == fingerprint(moves)
    and @colors.size == moves.count(move => move is :change_thread)
    and @report.stitches == stitches
    and is_exact_price(@price, stitches, @terms.garments, @terms.prices)
    and every check: Check {
      @passes(check) == checks.is_met(check, moves, @terms.hoop, @terms.fabric)
    }
}

// A design with its proposal, so that one design's moves can't be saved with another's report.
pub type Submission { pub readonly design: Design, pub readonly proposal: Proposal }
  claim @proposal.describes(@design.moves) and @proposal.colors == @design.colors

pub fn Submission.new(take design: Design, terms: Terms) -> Submission {
  claim result.design == design and result.proposal.terms == terms

  proposal = Proposal(design, terms)
  Submission { design, proposal }
}

// The same design on other terms. It's measured again only for another fabric or hoop.
pub fn Submission.under(self, terms: Terms) -> Submission {
  claim result.design == @design and result.proposal.terms == terms

  checked = @proposal.terms
  if terms.fabric != checked.fabric or terms.hoop != checked.hoop {
    return Submission(@design, terms)
  }

  proposal = Proposal { ..@proposal, terms, price: price(@proposal.report.stitches, terms) }
  Submission { design: @design, proposal }
}

// The same for two designs that differ only in their colors, comments or spacing. It's taken of
// numbers chosen here, and not of a library's encoding, since later releases have to agree with it.
pub fn fingerprint(moves: [Move]) -> Text {
  require moves.size <= design.max_moves
  claim never panics

  var encoded = List<u8>()
  for move in moves {
    (kind, x, y): (u8, Int, Int) = match move {
      :stitch(to) => ('s', to.x, to.y)
      :jump(to) => ('j', to.x, to.y)
      :trim => ('t', 0, 0)
      :change_thread => ('c', 0, 0)
    }

    encoded.push(kind)
    encoded.put_be16(u16(x + design.max_coordinate))
    encoded.put_be16(u16(y + design.max_coordinate))
  }

  codec.hex(sha256.sha256(encoded))
}

// ## Shop checks

pub fn Proposal.passes(self, check: Check) -> Bool {
  @report.passes(check, @terms.hoop, @terms.fabric)
}

pub fn Proposal.passes_checks(self) -> Bool {
  claim result == every check: Check { @passes(check) }

  Check.all.all(check => @passes(check))
}

// ## Price

// The stitches of the whole order are priced together, so there's one rounding, to the nearest
// cent.
fn price(stitches: Int, terms: Terms) -> Money {
  require 0 <= stitches <= design.max_moves
  claim is_exact_price(result, stitches, terms.garments, terms.prices)

  Prices { per_order, per_garment, per_thousand_stitches } = terms.prices
  sewing = (stitches * terms.garments * per_thousand_stitches.units + 500) / 1_000
  Money.units(per_order.units + per_garment.units * terms.garments + sewing)
}

// Whether `total` is within half a cent of what the stitches cost. This counts thousandths of a
// cent.
pub spec fn is_exact_price(total: Money, stitches: Int, garments: Int, prices: Prices) -> Bool {
  garment = 1_000 * prices.per_garment.units + stitches * prices.per_thousand_stitches.units
  exact = 1_000 * prices.per_order.units + garments * garment
  -500 < 1_000 * total.units - exact <= 500
}

// ## What each approval covers

// The customer approves how it looks and what it costs. The hoop changes neither.
pub fn Proposal.has_same_look_and_price(self, other: Proposal) -> Bool {
  @fingerprint == other.fingerprint
    and @colors == other.colors
    and @terms.fabric_name == other.terms.fabric_name
    and @terms.garments == other.terms.garments
    and @price == other.price
}

// A trial shows how the machine sews. Colors, quantities and prices don't change that.
pub fn Proposal.has_same_sewing(self, other: Proposal) -> Bool {
  @fingerprint == other.fingerprint
    and @terms.fabric_name == other.terms.fabric_name
    and @terms.fabric.stitches_per_minute == other.terms.fabric.stitches_per_minute
    and @terms.hoop_name == other.terms.hoop_name
    and @terms.hoop == other.terms.hoop
}
