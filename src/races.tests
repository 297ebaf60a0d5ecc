import ./samples { split_at, swum }

fn listed(race: Race) -> List<Text> { race.swims().map(swim => "{swim.event} {swim.time}") }

test "each split is a swim of the race's stroke" {
  official_splits = [split_at(50, "33.00"), split_at(100, "1:10.00")]
  race = Race { ..swum("200 back", "2:30.00"), official_splits }
  expect listed(race) == ["200 back 2:30.00", "50 back 33.00", "100 back 1:10.00"]
  expect race.swims().map(swim => swim.is_split()) == [false, true, true]
}

test "only a medley's first quarter is a swim of its own, and it's butterfly" {
  official_splits = [split_at(50, "35.00"), split_at(100, "1:15.00"), split_at(200, "2:40.00")]
  race = Race { ..swum("400 IM", "5:40.00"), official_splits }
  expect listed(race) == ["400 IM 5:40.00", "50 fly 35.00", "100 fly 1:15.00"]
}

test "splits have to rise, and to stop short of the finish" {
  (distance, text, is_in_order) = each(
    (100, "1:10.00", true),
    (50, "1:10.00", false),
    (100, "33.00", false),
    (200, "2:29.00", false),
    (100, "2:30.00", false),
  )
  official_splits = [split_at(50, "33.00"), split_at(distance, text)]
  race = Race { ..swum("200 back", "2:30.00"), official_splits }
  expect race.has_splits_in_order() == is_in_order
}
