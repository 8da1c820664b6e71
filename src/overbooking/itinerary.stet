// Where a guest sleeps on each night, as the checks see it. Nights are day numbers.
import ./plan { Back, Outcome, OwnRoom, Placement }

// The guest has the placement until they're back, if they return at all.
pub data Itinerary { placement: Placement, back: Back? = none }

pub fn throughout(placement: Placement) -> Itinerary { Itinerary { placement } }

pub fn itinerary_of(outcome: Outcome) -> Itinerary {
  Itinerary { placement: outcome.placement, back: outcome.back }
}

pub fn room_on_return(back: Back) -> Placement { :housed(OwnRoom { room_type: back.room_type }) }

pub spec fn Itinerary.on(self, night: Int) -> Placement {
  if @back is some(back) and back.date.day_number() <= night {
    :housed(OwnRoom { room_type: back.room_type })
  } else {
    @placement
  }
}

pub fn Itinerary.room_on(self, night: Int) -> Placement {
  claim result == @on(night)

  back = @back else return @placement
  if night < back.date.day_number() { @placement } else { room_on_return(back) }
}

// This saves copying the room's name.
pub fn Itinerary.is_in(self, room: Placement, night: Int) -> Bool {
  claim result == (@on(night) == room)

  back = @back else return @placement == room
  if night < back.date.day_number() { return @placement == room }
  room is :housed(own) and own.room_type == back.room_type
}
