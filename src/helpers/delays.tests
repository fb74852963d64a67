// For scenes in which several callers race.
import tasks

// How many milliseconds late one caller in a race is. `simulate` tries only about ten orders of a
// scene, but a test that takes these as a parameter gets another order with each input.
pub type Delay = Int where 0 <= it <= 2

pub fn hold_back(delay: Delay) {
  if delay > 0 { _ = tasks.sleep(1ms * delay) }
}
