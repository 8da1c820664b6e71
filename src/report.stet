// Writes a plan for staff to read.
import printf
import unicode
import ./overbooking { Change, Outcome, Plan, Situation }

// A table of the changes, in the order of the stays, and then the totals.
pub fn text(situation: Situation, plan: Plan) -> Text {
  var rows: List<List<Text>> = [["Booking", "Booked", "Now", "Cost", "Forced by", "Why"]]
  for at, outcome in plan.outcomes {
    change = outcome.change else continue
    stay = situation.stays[at]
    volunteered = stay.volunteer and outcome.placement is :relocated(_)
    row: List<Text> = [
      outcome.booking,
      stay.room_type,
      describe(outcome),
      change.cost.text(),
      change.night.text(),
      if volunteered { "{reason(change)}, and they volunteered" } else { reason(change) },
    ]

    rows.push(row.map(cell => printf.replace_control_chars(cell)))
  }

  if rows.size == 1 { return "No changes are needed.\n{totals(plan)}" }
  "{unicode.format_table(rows, [:left, :left, :left, :right, :left, :left])}\n{totals(plan)}"
}

fn describe(outcome: Outcome) -> Text {
  back = outcome.back.map(each => ", back {each.date} in {each.room_type}") else ""
  match outcome.placement {
    :housed(room) => "upgraded to {room.room_type}"
    :relocated(room) => "relocated to {room.hotel} ({room.room_type}){back}"
    :unresolved => "UNRESOLVED"
  }
}

fn reason(change: Change) -> Text {
  match change.cause {
    :oversold => "{change.full_room_type} is oversold"
    :chain => "{change.full_room_type} is needed for an upgrade"
    :party => "its party is short of {change.full_room_type}"
  }
}

fn totals(plan: Plan) -> Text {
  housed = plan.outcomes.count(outcome => outcome.placement is :housed(_))
  upgraded = plan.outcomes.count(each => each.placement is :housed(_) and each.change is not none)
  relocated = plan.outcomes.count(outcome => outcome.placement is :relocated(_))
  returning = plan.outcomes.count(outcome => outcome.back is not none)
  var counts = "{housed} housed ({upgraded} upgraded), {relocated} relocated"
  if returning > 0 { counts.add(" ({returning} returning)") }
  var lines = "{counts}, {plan.unresolved_count()} unresolved. Total cost: {plan.total_cost}\n"
  if not plan.is_surely_best {
    lines.add("This is the best plan that was found. There were too many to try them all.\n")
  }

  lines
}
