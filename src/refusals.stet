// Why evidence can't be used as it is.
import json

pub data Refusal { file: Text, reason: Text }

// Refuses the file of this name if `parse` finds a fault in it.
pub fn parse_json<T: Owned>(name: Str, source: [u8], parse: fn([u8]) -> T fails json.Error) -> T {
  parse(source) catch e {
    fail Refusal {
      file: name,
      reason: if e.path.is_empty() { "{e.reason}" } else { "{e.path} {e.reason}" },
    }
  }
}
