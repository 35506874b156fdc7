// Launches whose outcomes on the first hole's still water are known.
import ./launch { Launch }

// This sinks after 4 skips.
pub const sinker = Launch { aim: 0, loft: 0, speed: 100, spin: 4000 }

// This stops on the green, outside the ring.
pub const safe_shot = Launch { aim: -50, loft: 30, speed: 145, spin: 4000 }

// This drops into the cup.
pub const ace = Launch { aim: -25, loft: 20, speed: 137, spin: 4000 }
