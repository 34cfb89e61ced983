// What's refused as memory fills. New sales go first, to leave room for what becomes of those that
// are in. From three quarters on, the store itself takes only small changes, and only from staff.
import error
import runtime
import ./access { Role }
import ./books { Outcome }

// The library counts a caller as staff if their role's number is at least this. It's the lowest, so
// that a full store takes every role's small changes. The deadline job's is 0, so it can't use that
// last room up.
pub const staff_role = Role.all.map(role => role.number).min() else panic("there are roles")

// A flight's report may not be a small change, so sales stop at two thirds. A change can't read how
// much memory is in use, so ask this before it begins.
pub fn has_room_for_sales() -> Bool {
  limit = runtime.read(:memory_limit) else return true
  used = runtime.read(:memory_long_lived) else return true
  used < limit / 3 * 2
}

// This comes after the sale is made, since only that tells a new one from a repeat or a wrong one,
// which keep their own answers. Failing undoes the change.
pub fn check_sale_fits(outcome: Outcome, has_room: Bool) {
  if outcome is :saved and not has_room {
    full = error.new_with_cause(507, "memory is too full for new sales", :no_memory)
    fail error.with_client_message(full, "there's no room to save it")
  }
}
