// Anyone can join, and nothing that they add is ever removed. So there's a limit on how many
// entries one person adds to the proposals' histories in a day, unless they're an engineer.
import time
import ./state { State }

// How many they've added so far on the day of `now`, in UTC.
pub fn used(db: State, user_id: Str, now: Moment) -> Int {
  usage = db.usage.get(user_id) else return 0
  if usage.day == time.date(now) { usage.entries } else { 0 }
}
