// Ways to get a plan in a test, and to look at it.
import ../../overbooking
import ../itinerary { Itinerary, itinerary_of }
import ../plan { Plan }
import ../search/strategy { Effort }
import ../situation { Situation }

pub const without_counting = Effort { counting: none }

// Nothing is counted, and the limited search is out of work from the start.
pub const least_effort = Effort { counting: none, refining: 0 }

pub fn placements(plan: Plan) -> List<Itinerary> { plan.outcomes.map(itinerary_of) }

// Each change, as "booking destination cost", with the day, room type and cause that forced it.
pub fn changes(situation: Situation) -> List<Text> {
  overbooking.resolve(situation).outcomes.filter_map(outcome => {
    change = try outcome.change
    destination = match outcome.placement {
      :housed(room) => room.room_type
      :relocated(room) => "{room.hotel}/{room.room_type}"
      :unresolved => "unresolved"
    }

    forced_by = "{change.night.day} {change.full_room_type} {change.cause.name}"
    "{outcome.booking} {destination} {change.cost}: {forced_by}"
  })
}

// The same, without what forced each change.
pub fn moves(situation: Situation) -> List<Text> {
  changes(situation).map(line => copy line.cut(':').0)
}
