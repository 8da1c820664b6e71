{
  "today": "2027-03-01",
  "room_types": [
    {
      "name": "standard",
      "rooms": 4,
      "closures": [{"rooms": 2, "first_night": "2027-03-02", "last_night": "2027-03-04"}],
      "upgrades": [{"to": "superior", "cost_per_night": 15}]
    },
    {"name": "superior", "rooms": 1, "upgrades": [{"to": "suite", "cost_per_night": 40}]},
    {"name": "suite", "rooms": 1},
    {"name": "step-free", "rooms": 1, "accessible": true}
  ],
  "stays": [
    {"id": "Abara", "room_type": "standard", "arrival": "2027-02-27", "departure": "2027-03-05", "checked_in": true},
    {"id": "Berg", "room_type": "standard", "arrival": "2027-03-01", "departure": "2027-03-04", "priority": 2},
    {"id": "Chen", "room_type": "standard", "arrival": "2027-03-02", "departure": "2027-03-04", "priority": 1},
    {"id": "Diaz", "room_type": "superior", "arrival": "2027-03-03", "departure": "2027-03-05"},
    {"id": "Evans-1", "room_type": "standard", "arrival": "2027-03-03", "departure": "2027-03-05", "party": "Evans"},
    {"id": "Evans-2", "room_type": "step-free", "arrival": "2027-03-03", "departure": "2027-03-05", "party": "Evans", "needs_accessible": true}
  ],
  "nearby": [
    {
      "name": "Harbour Inn",
      "offers": [
        {
          "room_type": "double",
          "replaces": ["standard"],
          "spare": [{"rooms": 5, "first_night": "2027-03-01", "last_night": "2027-03-07", "price_per_night": 89.50}]
        }
      ]
    },
    {
      "name": "Park Lodge",
      "offers": [
        {
          "room_type": "garden",
          "accessible": true,
          "spare": [{"rooms": 2, "first_night": "2027-03-01", "last_night": "2027-03-07", "price_per_night": 120}]
        }
      ]
    }
  ]
}
