// What a plan adds to the measured delays, since being early costs a moment and being late costs a
// revolution. README.md's Limits says what that can cost a computer that only just keeps up.
import ./timing { Rotation }

// A job is planned to arrive 1% of a revolution early.
pub fn on_round_trip(rotation: Rotation) -> Size { rotation / 100 }

// This is small enough to fit in the gap between two sectors.
pub fn on_setup(rotation: Rotation) -> Size { rotation / 1000 }

// A controller that lags is given this much more notice than has been too short for it.
pub fn on_lag(rotation: Rotation) -> Size { rotation / 200 }
