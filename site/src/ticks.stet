// The port's clock moves in ticks of a quarter of an hour. Tick 0 is 14:00 on a Sunday.

pub type Tick = Int

pub const per_hour = 4

// The shift begins at 06:00 on Monday. The hours before that build the opening stock.
pub const shift_start = 16 * per_hour

// A shift that's still going after six days is handed over as it stands.
pub const shift_end = shift_start + 6 * 24 * per_hour

const days: List<Text> = ["Sun", "Mon", "Tue", "Wed", "Thu", "Fri", "Sat"]

fn since_midnight(tick: Tick) -> Int { tick + 14 * per_hour }

pub fn minute_of_day(tick: Tick) -> Int { since_midnight(tick).floor_mod(24 * per_hour) * 15 }

pub fn day(tick: Tick) -> Text {
  days[since_midnight(tick).floor_div(24 * per_hour).floor_mod(7)]
}

pub fn time(tick: Tick) -> Text {
  minute = minute_of_day(tick)
  "{(minute / 60).zero_pad(2)}:{(minute % 60).zero_pad(2)}"
}

pub fn label(tick: Tick) -> Text { "{day(tick)} {time(tick)}" }

pub fn span(count: Int) -> Text {
  (hours, minutes) = (count / per_hour, count % per_hour * 15)
  if minutes == 0 { return "{hours} h" }
  if hours == 0 { "{minutes} min" } else { "{hours} h {minutes} min" }
}

expect label(shift_start) == "Mon 06:00"
expect label(39) == "Sun 23:45" and label(40) == "Mon 00:00"
expect [0, 3, 8, 9].map(span) == ["0 h", "45 min", "2 h", "2 h 15 min"]
