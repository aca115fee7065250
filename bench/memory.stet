// What Linux says of this process's memory.

import io

// Returns one of its measures, in megabytes.
pub fn memory(measure: Str) -> Int? {
  status = io.read("/proc/self/status") catch _ { return none }
  line = try status.utf8_lossy().lines().first_where(line => line.starts_with(measure))
  (try (try line.words().get(1)).to_int()) / 1024
}
