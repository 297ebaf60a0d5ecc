{
  "name": "County Championships",
  "course": "SCM",
  "age_on": "2027-02-06",
  "times_from": "2026-01-01",
  "times_until": "2027-01-22",
  "accepts": {"opening_legs": true, "splits": true, "conversions": true},
  "standards": [
    {"event": "100 free", "category": "female", "max_age": 12, "qualifying": "1:15.00"},
    {"event": "100 free", "category": "female", "min_age": 13, "qualifying": "1:08.50"},
    {"event": "100 free", "category": "male", "min_age": 10, "max_age": 11, "qualifying": "1:20.00"},
    {"event": "50 fly", "qualifying": "39.00"},
    {"event": "200 IM", "min_age": 11, "qualifying": "3:10.00"}
  ]
}
