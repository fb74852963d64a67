// Nothing in a proposal's history is ever removed. So there's a limit on how many entries one
// person adds to the histories in a day, unless they're an engineer.
import calls
import time
import server/backend { User }
import ./access
import ./roles { Role }
import ./rows { Usage }
import ./state { State }

const daily_entries = 500

// How many they've added so far on the day of `now`, in UTC.
pub fn used(db: State, user_id: Str, now: Moment) -> Int {
  usage = db.usage.get(user_id) else return 0
  if usage.day == time.date(now) { usage.entries } else { 0 }
}

pub spec fn has_room(db: State, user: User, now: Moment, count: Int) -> Bool {
  user.role == Role.engineer.rank or used(db, user.id, now) + count <= 500
}

// Refuses a list or a group whose entries wouldn't all fit.
pub fn check_room(db: State, user: User, now: Moment, count: Int) {
  left = daily_entries - used(db, user.id, now)
  if count > left and not access.is_engineer(user) {
    fail calls.forbidden(
      "That takes {count} of your {daily_entries} proposals, changes and comments a day, and you have {left} left today. The count starts again at midnight UTC."
    )
  }
}

// Counts one more entry, or refuses it.
pub fn spend(edit db: State, user: User, now: Moment) {
  if access.is_engineer(user) { return }

  entries = used(db, user.id, now)
  if entries >= daily_entries {
    fail calls.forbidden(
      "You've made {daily_entries} proposals, changes and comments today. You can go on at midnight UTC."
    )
  }

  db.usage.put(user.id, Usage { day: time.date(now), entries: entries + 1 })
}
