// Calls the library without the command: two guests have booked the only single room.
import time { Date }
import /src/overbooking { RoomType, Situation, Stay, Upgrade }

fn march(day: Int) -> Date { Date.of(2027, 3, day) else panic("March has that day") }

fn main() {
  situation = Situation {
    today: march(1),
    room_types: [
      RoomType {
        name: "single",
        rooms: 1,
        upgrades: [Upgrade { to: "suite", cost_per_night: 40 }],
      },
      RoomType { name: "suite", rooms: 1 },
    ],
    stays: [
      Stay { id: "Abara", room_type: "single", arrival: march(1), departure: march(5) },
      Stay { id: "Berg", room_type: "single", arrival: march(3), departure: march(5) },
    ],
  }

  for outcome in overbooking.resolve(situation).outcomes {
    change = outcome.change else continue
    Console.print("{outcome.booking} moves because of {change.night}, which costs {change.cost}")
  }
}
