// The shop's time moves in whole ticks, so a day plays the same at any frame rate.
pub const ticks_per_second = 10

pub fn seconds(count: Int) -> Int { count * ticks_per_second }

// The door is open from nine until three, and an hour takes half a minute.
const opening_hour = 9
const hour = seconds(30)
pub const closing_time = 6 * hour

// The time on the wall clock, which moves five minutes at a time.
pub fn time_of_day(now: Int) -> Text {
  hours = opening_hour + now / hour
  minutes = now % hour * 12 / hour * 5
  "{(hours - 1) % 12 + 1}:{minutes.zero_pad(2)} {if hours < 12 { "am" } else { "pm" }}"
}

expect [0, 149, 900, 1800].map(time_of_day) == ["9:00 am", "9:25 am", "12:00 pm", "3:00 pm"]
