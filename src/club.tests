import ./samples { clock, county, day, long_to_short, named, split_at, swum }

fn club_of_ada() -> Club {
  var club = Club()
  club.add_swimmer("Ada", day("2015-02-06"), :female)
  club
}

fn by_age(on: Str) -> Meet {
  event = named("100 free")
  standards = [
    Standard { event, category: :female, max_age: 11, qualifying: clock("1:15.00") },
    Standard { event, category: :female, min_age: 12, qualifying: clock("1:10.00") },
    Standard { event, category: :male },
  ]
  Meet { ..county(), age_on: day(on), standards }
}

test "a birthday moves a swimmer to a harder standard" {
  var club = club_of_ada()
  _ = club.record("Ada", swum("100 free", "1:12.00"))
  expect club.assess("Ada", by_age("2027-02-05")).entries is [Entry { verdict: :open(_), .. }]
  expect club.assess("Ada", by_age("2027-02-06")).entries
      is [Entry { verdict: :too_slow(_, gap), .. }]
    and gap == clock("2.00")
}

test "a late disqualification takes the entry away" {
  var club = club_of_ada()
  position = club.record("Ada", swum("100 free", "1:05.00"))
  club.disqualify("Ada", position)
  expect club.assess("Ada", by_age("2027-02-06")).entries is [Entry { verdict: :no_time, .. }]
  expect club.usable_bests("Ada", county()).is_empty()
}

test "a late disqualification takes the entry away, though the race was recorded twice" {
  var club = club_of_ada()
  race = swum("100 free", "1:05.00")
  _ = club.record("Ada", race)
  _ = club.record("Ada", Race { ..race, official_splits: [split_at(50, "31.00")] })
  club.disqualify("Ada", each(0, 1))
  expect club.assess("Ada", by_age("2027-02-06")).entries is [Entry { verdict: :no_time, .. }]
  expect club.usable_bests("Ada", Meet { ..county(), accepts: meets.Accepts { splits: true } })
    .is_empty()
}

test "a disqualification leaves a different race with the same time alone" {
  race = swum("100 free", "1:05.00")
  other = each(
    Race { ..race, meet: "Gala final" },
    Race { ..race, date: day("2026-11-02") },
    Race { ..race, course: :lcm },
    Race { ..race, event: named("100 fly") },
    Race { ..race, relay_leg: 1 },
  )
  var club = club_of_ada()
  _ = club.record("Ada", other)
  club.disqualify("Ada", club.record("Ada", race))
  _ = club.record("Ada", other)
  expect club.swimmers["Ada"].races.map(known => known.is_disqualified) == [false, true, false]
}

test "a swim that converts only to another event leaves its own undecided" {
  event = named("400 free")
  to_500_yards = Conversion {
    from_course: :lcm,
    from_event: event,
    to_course: :scy,
    to_event: named("500 free"),
    factor: 1.12,
  }

  standards = [Standard { event, upper: clock("6:00.00") }]
  meet = Meet { ..county(), course: :scy, standards }
  var club = club_of_ada()
  _ = club.record("Ada", Race { ..swum("400 free", "4:30.00"), course: :lcm })
  club.add_conversion(to_500_yards)
  expect club.assess("Ada", meet).entries is [Entry { verdict: :undecided(_), .. }]

  club.add_conversion(Conversion { ..to_500_yards, to_event: event, factor: 0.89 })
  expect club.assess("Ada", meet).entries is [Entry { verdict: :barred(_), .. }]
}

test "only the paired freestyle distances leave each other undecided" {
  stroke = each("free", "back")
  (from, to) = (each(events.Course.all), each(events.Course.all))
  distances = [400, 500, 800, 1000, 1500, 1650]
  pairs: List<(Int, Int)> = [(400, 500), (800, 1000), (1500, 1650)]
  for raced in distances {
    var club = club_of_ada()
    _ = club.record("Ada", Race { ..swum("{raced} {stroke}", "20:00.00"), course: from })
    for entered in distances {
      standards = [Standard { event: named("{entered} {stroke}"), upper: clock("19:00.00") }]
      verdict = club.assess("Ada", Meet { ..county(), course: to, standards }).entries[0].verdict
      is_paired = (from != :scy and to == :scy and pairs.has((raced, entered)))
        or (from == :scy and to != :scy and pairs.has((entered, raced)))
      expect (verdict is :undecided(_))
        == ((raced == entered and from != to) or (is_paired and stroke == "free"))
    }
  }
}

test "a split of the paired distance has to convert to the event itself" {
  event = named("400 free")
  to_400_yards = Conversion {
    from_course: :lcm,
    from_event: event,
    to_course: :scy,
    to_event: event,
    factor: 0.89,
  }

  standards = [Standard { event: named("500 free"), upper: clock("6:00.00") }]
  meet = Meet { ..county(), course: :scy, standards }
  race = Race { ..swum("800 free", "12:10.00", on: "2024-06-01"), course: :lcm }
  var club = club_of_ada()
  _ = club.record("Ada", Race { ..race, official_splits: [split_at(400, "6:00.00")] })
  club.add_conversion(to_400_yards)
  expect club.assess("Ada", meet).entries is [Entry { verdict: :undecided(swim), .. }]
    and swim.event == event

  club.add_conversion(Conversion { ..to_400_yards, to_event: named("500 free"), factor: 1.12 })
  expect club.assess("Ada", meet).entries is [Entry { verdict: :open(none), .. }]
}

test "of swims with no conversion, the latest is given, then the fastest, then the first" {
  history = [
    ("Older", "400 free", "4:50.00", "2026-10-31"),
    ("Slower", "400 free", "5:10.01", "2026-11-01"),
    ("First", "400 free", "5:10.00", "2026-11-01"),
    ("Second", "400 free", "5:10.00", "2026-11-01"),
    ("Too late", "400 free", "5:00.00", "2027-01-01"),
    ("Other event", "800 free", "9:50.00", "2026-12-01"),
  ]
  var club = club_of_ada()
  for (meet, event, time, on) in history {
    _ = club.record("Ada", Race { ..swum(event, time, on), meet })
  }

  standards = [
    Standard { event: named(each("400 free", "500 free")), qualifying: clock("4:00.00") },
  ]
  meet = Meet { ..county(), course: :scy, accepts: meets.Accepts { conversions: true }, standards }
  expect club.assess("Ada", meet).entries
      is [Entry { verdict: :no_time, awaiting_conversion: some(swim), .. }]
    and swim.race.meet == "First"
}

test "usable bests are listed by stroke and distance" {
  var club = club_of_ada()
  history = [
    swum("50 fly", "36.00"),
    swum("100 free", "1:12.00"),
    swum("100 free", "1:11.00"),
    swum("50 free", "32.00"),
    swum("50 back", "38.00", on: "2025-06-01"),
  ]
  for race in history { _ = club.record("Ada", race) }
  expect club.usable_bests("Ada", county()).map(best => "{best.event} {best.time}")
    == ["50 free 32.00", "100 free 1:11.00", "50 fly 36.00"]
}

test "an impossible conversion stops only that swimmer, in that length of pool" {
  var club = club_of_ada()
  club.add_swimmer("Bo", day("2015-02-06"), :male)
  club.add_conversion(Conversion { ..long_to_short(), offset: -1.60 })
  _ = club.record("Ada", Race { ..swum("100 free", "1.10"), course: :lcm })
  expect club.assess("Ada", county()) fails conversions.OutOfRange { .. }
  expect club.usable_bests("Ada", county()) fails conversions.OutOfRange { .. }
  expect club.assess("Ada", Meet { ..county(), course: :lcm }) succeeds
  expect club.assess("Bo", county()) succeeds
}

test "what's refused changes nothing" {
  var club = club_of_ada()
  club.add_conversion(long_to_short())
  race = swum("100 free", "1:12.00")
  _ = club.record("Ada", race)
  before = club
  backwards = Race { ..race, official_splits: [split_at(50, "1:13.00")] }

  expect club.add_swimmer("Ada", day("2016-01-01"), :female) fails :repeated_swimmer("Ada")
  expect club.record("Bo", race) fails :unknown_swimmer("Bo")
  expect club.record("Ada", Race { ..race, date: day("2015-02-05") }) fails :not_born(_, _)
  expect club.record("Ada", backwards) fails :splits_out_of_order
  expect club.record("Ada", Race { ..race, is_disqualified: true }) fails :disputed_race(_, _)
  expect club.disqualify("Ada", each(-1, 1)) fails :unknown_race(_, _)
  expect club.add_conversion(Conversion { ..long_to_short(), to_course: :lcm }) fails :same_course(
    _
  )
  expect club.add_conversion(Conversion {
    ..long_to_short(),
    factor: 1,
  }) fails :repeated_conversion(_)

  expect club.assess("Ada", by_age("2014-01-01")) fails Refusal.not_born(_, _)
  expect club == before
}

test "a caller's disqualification isn't compared with other meets, legs or splits" {
  var club = club_of_ada()
  race = swum("100 free", "1:14.00")
  _ = club.record("Ada", race)
  other = each(
    Race { ..race, meet: "gala" },
    Race { ..race, relay_leg: 1 },
    Race { ..swum("200 free", "2:40.00"), official_splits: [split_at(100, "1:14.00")] },
  )
  club.disqualify("Ada", club.record("Ada", other))
  _ = club.record("Ada", Race { ..other, is_disqualified: true })
  expect club.swimmers["Ada"].races.map(one => one.is_disqualified) == [false, true, true]
}
