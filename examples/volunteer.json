{
  "today": "2027-03-01",
  "room_types": [{"name": "standard", "rooms": 1}],
  "stays": [
    {"id": "Abara", "room_type": "standard", "arrival": "2027-03-01", "departure": "2027-03-04", "priority": 5, "volunteer": true},
    {"id": "Berg", "room_type": "standard", "arrival": "2027-03-01", "departure": "2027-03-02"}
  ],
  "nearby": [
    {
      "name": "Inn",
      "offers": [
        {
          "room_type": "double",
          "spare": [{"rooms": 1, "first_night": "2027-03-01", "last_night": "2027-03-09", "price_per_night": 100}]
        }
      ]
    }
  ]
}
