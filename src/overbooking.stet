// Decides which guests keep their room type, which are upgraded and which move to another hotel.
// overbooking/situation has the types that go in, and overbooking/plan those that come out.
import ./overbooking/audit
import ./overbooking/explain
import ./overbooking/mistakes { Mistake }
import ./overbooking/plan { Plan }
import ./overbooking/problem { Problem }
import ./overbooking/search
import ./overbooking/situation { Situation }

// The same situation always gets the same plan.
pub fn resolve(situation: Situation) -> Plan fails Mistake uses nothing {
  claim if succeeds { mistakes.names_are_distinct(situation) }
  claim if succeeds { audit.is_sound(situation, result) }

  mistakes.check(situation)
  problem = Problem(situation)
  solution = search.solve(problem)
  outcomes = explain.outcomes(situation, problem, solution.board)
  total_cost = outcomes.sum(outcome => outcome.change?.cost else 0)
  plan = Plan { outcomes, total_cost, is_surely_best: solution.is_surely_best }
  audit.confirm(situation, plan)
  plan
}
