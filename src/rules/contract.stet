// The terms that differ from one district's contract to another's.
import json { Json }
import sql { Row }

pub type TieBreaker = earlier_hire | more_credentials | lower_lottery_number
pub TieBreaker is Json
pub TieBreaker is Row

pub type TieBreakers = List<TieBreaker> where has_no_repeats(it), "can't have a tie breaker twice"

fn has_no_repeats(tie_breakers: [TieBreaker]) -> Bool {
  Set.of(tie_breakers).size == tie_breakers.size
}

pub type RecallMonths = Int where 1 <= it <= 120

pub data Contract is Row {
  // If it's false, a teacher whose position is cut can only take a vacancy.
  allows_displacement: Bool,
  tie_breakers: TieBreakers,  // In the order that they're applied.

  // How long a recall right lasts. If it's none, nobody has one.
  recall_months: RecallMonths? = none,

  // Whether a review looks first at the school of the position that a teacher has lost.
  own_school_first: Bool = false,
}

pub Contract is Json { omits_defaults = true }
