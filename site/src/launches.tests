// Launches whose outcomes are known. The first three are for the first hole's still water.
import ./launch { Launch }

// This sinks after 4 skips.
pub const sinker = Launch { aim: 0, loft: 0, speed: 100, spin: 4000 }

// This stops on the green, outside the ring.
pub const safe_shot = Launch { aim: -50, loft: 30, speed: 145, spin: 4000 }

// This drops into the cup.
pub const ace = Launch { aim: -25, loft: 20, speed: 137, spin: 4000 }

// On the third hole, the good launch needs a wave to clear the log, and the bad one misses anyway.
pub const good_on_third = Launch { aim: -60, loft: 10, speed: 150, spin: 5000 }
pub const bad_on_third = Launch { ..good_on_third, aim: 60 }
