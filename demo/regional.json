{
  "name": "Regional Championships",
  "course": "LCM",
  "age_on": "2027-03-06",
  "times_from": "2026-01-01",
  "times_until": "2027-02-19",
  "accepts": {"opening_legs": true},
  "standards": [
    {
      "event": "100 free", "qualifying": "1:16.50",
      "other_pools": [
        {"course": "SCM", "qualifying": "1:15.00"},
        {"course": "SCY", "qualifying": "1:07.50"}
      ]
    },
    {
      "event": "50 back", "qualifying": "40.00",
      "other_pools": [
        {"course": "SCM", "qualifying": "39.00"},
        {"course": "SCY", "qualifying": "35.00"}
      ]
    },
    {
      "event": "200 IM", "min_age": 11, "qualifying": "2:54.00",
      "other_pools": [{"course": "SCM", "qualifying": "2:50.00"}]
    }
  ]
}
