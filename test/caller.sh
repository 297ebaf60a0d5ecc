#!/bin/sh
# Adds the library to a new project, as a user would, and calls it from there.
set -eu

library=$(cd "$(dirname "$0")/.." && pwd)
work=$(mktemp -d)
trap 'rm -rf "$work"' EXIT
cd "$work"

stet new . tool empty
stet add "$library" swim/qualify

cat > src/main.tests <<'END'
import time { Date }
import swim/qualify { Club, Course, Event, Limits, Meet, Race, Refusal, Standard, SwimTime }

test "a race opens an event until it's disqualified" {
  meet = Meet.from_json("""
    \{"name": "County", "course": "SCM", "age_on": "2027-02-06",
    "times_from": "2026-01-01", "times_until": "2026-12-31",
    "standards": [\{"event": "50 fly", "qualifying": "39.00"}]}
    """)
  race = Race {
    date: Date { year: 2026, month: 11, day: 1 },
    meet: "Gala",
    course: :scm,
    event: Event { distance: 50, stroke: :fly },
    time: SwimTime { hundredths: 3845 },
  }

  var club = Club()
  club.add_swimmer("Ada", Date { year: 2015, month: 2, day: 6 }, :female)
  position = club.record("Ada", race)
  expect club.assess("Ada", meet).entries[0].verdict is :open(some(_))
  expect club.usable_bests("Ada", meet).map(best => "{best.event} {best.time}") == ["50 fly 38.45"]

  club.disqualify("Ada", position)
  expect club.assess("Ada", meet).entries[0].verdict is :no_time
  expect club.assess("Bo", meet) fails Refusal.unknown_swimmer("Bo")
}

test "a caller's own times are trusted, and it's told of a swim with no conversion" {
  day = Date { year: 2026, month: 11, day: 1 }
  event = Event { distance: 100, stroke: :free }
  time = SwimTime { hundredths: 120 }
  meet = Meet {
    name: "County",
    course: :scm,
    age_on: day,
    times_from: day,
    times_until: day,
    accepts: qualify.Accepts { conversions: true },
    standards: [Standard { event, qualifying: time }],
  }

  var club = Club()
  club.add_swimmer("Ada", Date { year: 2015, month: 2, day: 6 }, :female)
  race = Race { date: day, meet: "Gala", course: :lcm, event, time }
  _ = club.record("Ada", race)
  expect club.assess("Ada", meet).entries[0].awaiting_conversion?.race == race

  _ = club.record("Ada", Race { ..race, course: :scm })
  expect club.assess("Ada", meet).entries[0].verdict is :open(some(_))
}

test "a caller is given the pool that each time and improvement is for" {
  day = Date { year: 2026, month: 11, day: 1 }
  event = Event { distance: 100, stroke: :free }
  yards = Limits { course: :scy, qualifying: SwimTime { hundredths: 6600 } }
  standard = Standard { event, qualifying: SwimTime { hundredths: 7500 }, other_pools: [yards] }
  meet = Meet {
    name: "Regional",
    course: :lcm,
    age_on: day,
    times_from: day,
    times_until: day,
    standards: [standard],
  }

  var club = Club()
  club.add_swimmer("Ada", Date { year: 2015, month: 2, day: 6 }, :female)
  race = Race { date: day, meet: "Gala", course: :lcm, event, time: SwimTime { hundredths: 7730 } }
  _ = club.record("Ada", race)
  _ = club.record("Ada", Race { ..race, course: :scy, time: SwimTime { hundredths: 6720 } })
  entry = club.assess("Ada", meet).entries[0]
  expect entry.limits == yards
  expect entry.verdict is :too_slow(best, gap) and best.course == :scy and gap.hundredths == 120
  expect entry.other_improvements.map(other => "{other.needed} {other.best.course}") == ["2.30 LCM"]
  expect club.usable_bests("Ada", meet).map(best => best.course) == [Course.lcm, Course.scy]
}
END

stet test
