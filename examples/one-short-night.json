{
  "today": "2027-03-01",
  "return_cost": 25,
  "room_types": [{"name": "standard", "rooms": 2}],
  "stays": [
    {"id": "Abara", "room_type": "standard", "arrival": "2027-03-01", "departure": "2027-03-08"},
    {"id": "Berg", "room_type": "standard", "arrival": "2027-03-01", "departure": "2027-03-04", "no_return": true},
    {"id": "Chen", "room_type": "standard", "arrival": "2027-03-01", "departure": "2027-03-02", "priority": 1}
  ],
  "nearby": [
    {
      "name": "Inn",
      "offers": [
        {
          "room_type": "double",
          "spare": [{"rooms": 1, "first_night": "2027-03-01", "last_night": "2027-03-09", "price_per_night": 100}]
        }
      ]
    }
  ]
}
