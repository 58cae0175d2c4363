// Checks on what callers pass in. These are failures and not `where` clauses, because a value that
// breaks a clause stops the call, and the caller would lose its simulation over a typing mistake.

import ./keys { KeyRange }

// The largest size or rate. It's 64 PiB, so that a few can be added up without overflow.
pub const max_amount = 1 << 56

// An input that was refused. The call that it was passed to changed nothing.
pub data InvalidInput { field: Text, reason: Text }

pub InvalidInput is Shown {
  fn text(self) -> Text { "{@field} {@reason}" }
}

pub fn check_range(field: Str, value: Int, low: Int, high: Int = max_amount) {
  claim succeeds == (low <= value <= high)

  if not low <= value <= high {
    fail InvalidInput { field, reason: "must be from {low} to {high}, but is {value}" }
  }
}

pub fn check_keys(field: Str, keys: KeyRange) {
  claim succeeds == keys.is_valid()

  if not keys.is_valid() {
    fail InvalidInput {
      field,
      reason: "must have 0 <= start < end, but is {keys.start}..{keys.end}",
    }
  }
}
