// What the browser remembers between visits.
import json { Json }
import storage
import ./rules/day { Day }

// The best takings in cents, by the day's name.
data Records { takings: Map<Text, Int> = Map() }
Records is Json

live records = storage.slot("records", Records {})

pub fn best(day: Day) -> Int? { @records.value.takings.get(day.name) }

pub fn record(day: Day, takings: Int) {
  @records.change(it => it.takings[day.name] = max(takings, it.takings.get(day.name) else takings))
}
