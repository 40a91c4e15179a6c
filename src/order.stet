// An order, and the steps that take it to production.
import ./proposal { Proposal }

pub type Title = Text where 1 <= it.char_count() <= 200 and not it.is_blank()

// Who took a step, by their account's name, and when.
pub data Signature { name: Text, at: Moment }

// An order's revisions are numbered from 1.
pub data Revision { number: Int, proposal: Proposal, submitted: Signature }

pub data Order {
  customer_id: Text,
  customer_name: Text,
  title: Title,
  opened_at: Moment,
  latest: Revision? = none,
}

// Makes the proposal the latest revision, and returns that.
pub fn Order.revise(edit self, proposal: Proposal, by: Signature) -> Revision {
  revision = Revision { number: (@latest?.number else 0) + 1, proposal, submitted: by }
  @latest = revision
  revision
}
