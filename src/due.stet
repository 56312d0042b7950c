// A background job only saves a step that changes the time at which its row is due. So a step that
// leaves work for later has to give the row one of these times. The millisecond means nothing else.

// The row stays ahead of those that were behind it. The job comes back to it on its next pass.
pub fn keeping_turn(due: Moment) -> Moment { due - 1ms }

// The job comes to the row again in this pass, without a pause, but others may now come first.
pub fn without_pause(due: Moment) -> Moment { due + 1ms }
