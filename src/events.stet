// What is swum, and in which length of pool.

// Short course yards (25 yd), short course metres (25 m) and long course metres (50 m).
pub table Course | code: Str {
  scy            | "SCY"
  scm            | "SCM"
  lcm            | "LCM"
}

pub Course is Shown {
  fn text(self) -> Text { @code }
}

pub Course is FromText {
  misfit = "must be SCY, SCM or LCM"

  fn read(text: Str) -> Course? { Course.from_name(text.lower_ascii()) }
}

pub table Stroke | short_name: Str | long_name: Str {
  free           | "free"          | "freestyle"
  back           | "back"          | "backstroke"
  breast         | "breast"        | "breaststroke"
  fly            | "fly"           | "butterfly"
  medley         | "IM"            | "medley"
}

// In yards or metres, whichever the pool is measured in.
pub type Distance = Int where it >= 1

pub fn read_distance(text: Str) -> Distance? { Distance.of(try text.parse_digits(10)) }

// Written as "100 free".
pub data Event { distance: Distance, stroke: Stroke }

pub Event is Shown {
  fn text(self) -> Text { "{@distance} {@stroke.short_name}" }
}

pub Event is FromText {
  misfit = "must be a distance and then free, back, breast, fly or IM, such as 100 free"

  fn read(text: Str) -> Event? {
    (distance, some(name)) = text.cut(' ') else return none
    stroke = try Stroke.all.first_where(stroke => stroke.is_called(name))
    Event { distance: try read_distance(distance), stroke }
  }
}

fn Stroke.is_called(self, name: Str) -> Bool {
  name.equals_no_case_ascii(@short_name) or name.equals_no_case_ascii(@long_name)
}

// One is the freestyle race that's swum in metres where the other is swum in yards.
pub spec fn are_paired(one: Event, one_course: Course, other: Event, other_course: Course) -> Bool {
  (metres, yards) = if one_course is :scy { (other, one) } else { (one, other) }
  (one_course is :scy) != (other_course is :scy)
    and (metres.stroke, yards.stroke) is (:free, :free)
    and (metres.distance, yards.distance) is (400, 500) | (800, 1000) | (1500, 1650)
}

// The event that takes this one's place in another length of pool, if its distance differs there.
pub fn Event.paired(self, from: Course, to: Course) -> Event? {
  claim every other: Event { (result == other) == are_paired(self, from, other, to) }

  if @stroke is not :free { return none }
  Event { distance: try paired_distance(@distance, from, to), stroke: :free }
}

table paired_distance(distance: Int, from: Course, to: Course) -> Distance? {
  400  | :scm or :lcm | :scy         => 500
  800  | :scm or :lcm | :scy         => 1000
  1500 | :scm or :lcm | :scy         => 1650
  500  | :scy         | :scm or :lcm => 400
  1000 | :scy         | :scm or :lcm => 800
  1650 | :scy         | :scm or :lcm => 1500
  _    | _            | _            => none
}
