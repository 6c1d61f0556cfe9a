// Reviews a proposal against the contract. Its claims join up those of the other rules, so they go
// from the proposal as it was sent to the grievances.
import ./comparison { Comparison }
import ./displacement
import ./grievances { Grievance }
import ./promises
import ./proposal { Proposal }
import ./roster { Roster }

pub data Findings { proposed: Proposal, compared: Comparison, found: List<Grievance> }

pub fn of(roster: Roster, proposed: Proposal) -> Findings {
  claim succeeds == proposed.is_workable(roster)
  claim if succeeds { result.proposed == proposed }

  // The findings have just the grievances that apply, keep each promise to teachers, and show each
  // side's layoffs.
  claim if succeeds
      and proposed.plan(roster) returns plan
      and displacement.follow_cuts(roster, plan.is_cut) returns lawful {
    everyone = roster.teachers.size
    grievances.reports_every_ground(roster, lawful, plan, result.found, everyone)
      and (every one in result.found { grievances.is_well_founded(one, roster, lawful, plan) })
      and promises.are_kept(roster, proposed, plan, lawful, result.found)
      and comparison.shows_layoffs(roster, lawful, plan, result.compared.outcomes, everyone)
  }

  plan = proposed.plan(roster)
  lawful = displacement.follow_cuts(roster, plan.is_cut)
  found = grievances.find(roster, lawful, plan)
  proof promises.follow_from_grounds(roster, proposed, plan, lawful, found)
  Findings { proposed, compared: comparison.compare(roster, lawful, plan), found }
}
