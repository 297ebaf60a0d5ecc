import ./samples { clock, long_to_short, named, split_at, swum }

fn in_short_course(race: Race, conversions: [Conversion]) -> List<Text> {
  times_in_pool([race], :scm, conversions).map(found => "{found.event} {found.time}")
}

test "a converted time is rounded up, unless it's exact" {
  expect long_to_short().apply(clock("1:10.00")) == clock("1:08.60")
  expect long_to_short().apply(clock("1:10.49")) == clock("1:09.09")  // From 69.0802.
}

test "the offset is added after the factor" {
  conversion = Conversion { ..long_to_short(), factor: 0.5, offset: -1.60 }
  expect conversion.apply(clock("1:00.00")) == clock("28.40")
}

test "500 yards can count as 400 metres" {
  conversion = Conversion {
    from_course: :scy,
    from_event: named("500 free"),
    to_course: :scm,
    to_event: named("400 free"),
    factor: 0.875,
  }

  race = Race { ..swum("500 free", "6:00.00"), course: :scy }
  expect in_short_course(race, [conversion]) == ["400 free 5:15.00"]
}

test "a time is for the pool that it's converted to, or else the one that it was swum in" {
  race = Race { ..swum("100 free", "1:10.00"), course: :lcm }
  course = each(Course.scm, Course.lcm)
  expect times_in_pool([race], course, [long_to_short()]).map(found => found.course) == [course]
}

test "a split is converted as its own event" {
  official_splits = [split_at(100, "1:10.00")]
  race = Race { ..swum("200 free", "2:30.00"), course: :lcm, official_splits }
  expect in_short_course(race, [long_to_short()]) == ["100 free 1:08.60"]
}

test "conversions aren't reversed or chained" {
  expect times_in_pool([swum("100 free", "1:10.00")], :lcm, [long_to_short()]).is_empty()

  yards_to_long = Conversion { ..long_to_short(), from_course: :scy, to_course: :lcm }
  race = Race { ..swum("100 free", "1:10.00"), course: :scy }
  expect in_short_course(race, [yards_to_long, long_to_short()]).is_empty()
}

test "a conversion that leaves no time, or too much, fails" {
  race = Race { ..swum("100 free", "1:00.00"), course: :lcm }
  offset = each(Seconds.units(-5880), Seconds.units(Int.max_value()))
  expect in_short_course(race, [Conversion { ..long_to_short(), offset }]) fails OutOfRange { .. }
}

test "a conversion may leave as little as a hundredth" {
  conversion = Conversion { ..long_to_short(), offset: -58.79 }
  expect conversion.apply(clock("1:00.00")) == clock("0.01")
}
