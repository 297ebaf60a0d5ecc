{
  "name": "Novice Gala",
  "course": "SCM",
  "age_on": "2027-01-30",
  "times_from": "2026-01-01",
  "times_until": "2027-01-15",
  "standards": [
    {"event": "100 free", "max_age": 11, "upper": "1:22.00"},
    {"event": "50 back", "max_age": 11, "upper": "44.00"},
    {"event": "50 fly", "max_age": 11, "upper": "40.00"}
  ]
}
