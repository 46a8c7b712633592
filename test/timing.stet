// The time limit that the scripts in this folder share.

pub fn check_time(time: Duration) {
  if time > 20s {
    panic("that took too long, even for a slow and busy machine")
  }
}
