// How the scripts measure memory, and how they fail.

import unix { Process }

// The most that this process has held at once, in bytes.
pub fn peak_memory() -> Int {
  :ok(_, _, bytes) = Process.resource_usage() else panic("a process can read its own usage")
  bytes
}

// Every script fails by way of this.
pub fn check(holds: Bool, rule: Str) {
  if holds { return }
  Log.line("it should hold that {rule}")
  panic("a check failed")
}
