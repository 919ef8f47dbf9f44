// How times are shown to people: from the storm's start, or by the clock on the wall.

const minutes_per_day = 24 * 60

// The time of day of the storm's minute 0.
pub type Start { hour: Int where 0 <= it < 24, minute: Int where 0 <= it < 60 }

pub Start is Shown {
  fn text(self) -> Text { hours_and_minutes(@hour, @minute) }
}

pub Start is FromText {
  misfit = "must be HH:MM, from 00:00 to 23:59"

  fn read(text: Str) -> Start? {
    (hours, some(minutes)) = text.cut(':') else return none
    if hours.size != 2 or minutes.size != 2 { return none }
    (hour, minute) = (try hours.parse_digits(10), try minutes.parse_digits(10))
    if hour < 24 and minute < 60 { Start { hour: Int(hour), minute: Int(minute) } } else { none }
  }
}

pub fn length_text(seconds: Int) -> Text {
  "{seconds / 3600}:{(seconds / 60 % 60).zero_pad(2)}:{(seconds % 60).zero_pad(2)}"
}

// When something becomes impassable, or is cut off.
pub fn closing_time(seconds: Size, start: Start?) -> Text {
  (start else return length_text(seconds)).closing(seconds).text()
}

pub fn opening_time(seconds: Size, start: Start?) -> Text {
  (start else return length_text(seconds)).opening(seconds).text()
}

data Reading { midnights: Size, hour: Int where 0 <= it < 24, minute: Int where 0 <= it < 60 }

spec fn Reading.seconds_since(self, start: Start) -> Int {
  @midnights * 86_400 + (@hour - start.hour) * 3600 + (@minute - start.minute) * 60
}

// The nearest minute may be one in which the street is already blocked, so this rounds down.
fn Start.closing(self, seconds: Size) -> Reading {
  claim seconds - 60 < result.seconds_since(self) <= seconds

  @after(seconds / 60)
}

// Or one in which it's still blocked, so this rounds up.
fn Start.opening(self, seconds: Size) -> Reading {
  claim seconds <= result.seconds_since(self) < seconds + 60

  @after(seconds.ceil_div(60))
}

fn Start.after(self, minutes: Size) -> Reading {
  total = @hour * 60 + @minute + minutes
  Reading { midnights: total / minutes_per_day, hour: total / 60 % 24, minute: total % 60 }
}

fn Reading.text(self) -> Text {
  time = hours_and_minutes(@hour, @minute)
  if @midnights == 0 { time } else { "{time}+{@midnights}" }
}

fn hours_and_minutes(hour: Int, minute: Int) -> Text { "{hour.zero_pad(2)}:{minute.zero_pad(2)}" }
