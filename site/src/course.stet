// The nine holes.
import ./launch { Launch }
import ./layout { Layout }
import ./vector { Spot }
import ./water { Pond, Spring }

pub const hole_count = 9
pub type HoleNumber = Int where 1 <= it <= hole_count
pub type Par = Int where 3 <= it <= 5

// A launch that can finish the hole, where to throw a pebble for it, and how to time the swing.
pub data Tip { launch: Launch, pebble: Spot = Spot { x: 8.0, y: -2.0 }, advice: Text }

pub data Hole {
  name: Text,
  lesson: Text,
  par: Par,
  skips_needed: Int,
  layout: Layout,
  springs: List<Spring> = [],
  has_pebbles: Bool = true,
  tip: Tip,
}

pub fn hole(number: HoleNumber) -> Hole { holes[number - 1] }

// The water as it is before anything has been hit or thrown.
pub fn Hole.pond(self) -> Pond { Pond { springs: @springs, breeze: 1.0 } }

const holes: [Hole; hole_count] = [
  Hole {
    name: "Still Water",
    lesson: "Drag the gold ring to where the ball should first land, and swing. It takes speed to get across.",
    par: 3,
    skips_needed: 3,
    layout: Layout {
      cup: Spot { x: 22.0, y: 0.9 },
      obstacles: [:bough(8.0, 1.1), :bough(13.5, 1.1)],
    },
    tip: Tip {
      launch: Launch { aim: -50, loft: 30, speed: 145, spin: 4000 },
      advice: "Flat and fast. If you've stirred the water, let it settle first.",
    },
  },
  Hole {
    name: "Pitter-Patter",
    lesson: "Six skips need short hops. Hit it just hard enough to arrive.",
    par: 3,
    skips_needed: 6,
    layout: Layout {
      cup: Spot { x: 23.0, y: -1.6 },
      obstacles: [:bough(7.0, 0.9), :bough(14.0, 0.7)],
    },
    tip: Tip {
      launch: Launch { aim: 75, loft: 35, speed: 135, spin: 2000 },
      advice: "Less backspin keeps the hops short. This one wants calm water.",
    },
  },
  Hole {
    name: "The Log",
    lesson: "No bounce off flat water clears this log. Throw a pebble, and swing when its wave lifts the dotted line.",
    par: 4,
    skips_needed: 2,
    layout: Layout {
      cup: Spot { x: 22.0, y: 0.6 },
      obstacles: [:bough(6.0, 0.9), :log(10.5, -3.4, 3.6)],
    },
    tip: Tip {
      launch: Launch { aim: -60, loft: 10, speed: 150, spin: 5000 },
      pebble: Spot { x: 6.5, y: 0.5 },
      advice: "Throw the pebble. Hold Swing when I say to get ready, and let go on my call.",
    },
  },
  Hole {
    name: "The Spring",
    lesson: "There are no pebbles here, but a spring wells up every four seconds. Ride one of its waves.",
    par: 4,
    skips_needed: 3,
    layout: Layout {
      cup: Spot { x: 23.0, y: -0.8 },
      obstacles: [:bough(5.0, 0.9), :log(11.5, -3.8, 3.4)],
    },
    springs: [Spring { center: Spot { x: 8.5, y: 0.6 }, period: 4000 }],
    has_pebbles: false,
    tip: Tip {
      launch: Launch { aim: -15, loft: 55, speed: 135, spin: 5000 },
      advice: "Hold Swing when I say to get ready, and let go on my call.",
    },
  },
  Hole {
    name: "Dogleg",
    lesson: "The rock hides the green. Aim past it, and let a wave from the side turn the ball back.",
    par: 4,
    skips_needed: 3,
    layout: Layout {
      cup: Spot { x: 23.0, y: 0.0 },
      obstacles: [:bough(7.0, 1.0), :rock(Spot { x: 12.0, y: 0.0 }, 1.55, 1.5)],
    },
    tip: Tip {
      launch: Launch { aim: -90, loft: 5, speed: 145, spin: 4000 },
      pebble: Spot { x: 10.5, y: -1.0 },
      advice: "The turn comes at the second bounce. Throw the pebble, hold Swing, and let go on my call.",
    },
  },
  Hole {
    name: "Second Ball",
    lesson: "There are no pebbles and no spring. A ball that sinks makes a fine wave for the next one.",
    par: 5,
    skips_needed: 2,
    layout: Layout {
      cup: Spot { x: 22.0, y: -0.5 },
      obstacles: [:bough(5.5, 0.9), :log(10.0, -3.6, 3.6)],
    },
    has_pebbles: false,
    tip: Tip {
      launch: Launch { aim: 40, loft: 10, speed: 155, spin: 5000 },
      advice: "Hit one ball into the log. Then hold Swing, and let go on my call.",
    },
  },
  Hole {
    name: "Limbo",
    lesson: "Go over the log, and then under the lowest branch on the course.",
    par: 3,
    skips_needed: 3,
    layout: Layout {
      cup: Spot { x: 25.0, y: 1.2 },
      obstacles: [:bough(5.0, 0.9), :log(10.0, -3.4, 3.8), :bough(16.0, 0.7)],
    },
    tip: Tip {
      launch: Launch { aim: -50, loft: 5, speed: 150, spin: 5000 },
      pebble: Spot { x: 8.0, y: 2.5 },
      advice: "A wave met at a slant lifts the ball just enough. Throw the pebble, and wait for my call.",
    },
  },
  Hole {
    name: "Crosscurrent",
    lesson: "The spring's waves come from the right. Pass the rocks on that side, and be carried left.",
    par: 5,
    skips_needed: 4,
    layout: Layout {
      cup: Spot { x: 24.0, y: 1.6 },
      obstacles: [
        :bough(6.0, 1.0),
        :rock(Spot { x: 13.0, y: 0.6 }, 1.4, 1.6),
        :rock(Spot { x: 13.6, y: 3.1 }, 1.1, 1.1),
        :rock(Spot { x: 17.0, y: -3.2 }, 0.9, 0.8),
      ],
    },
    springs: [Spring { center: Spot { x: 10.0, y: -3.4 }, period: 4000 }],
    tip: Tip {
      launch: Launch { aim: 55, loft: 0, speed: 150, spin: 2500 },
      advice: "Leave the pebbles, since the spring is enough. Hold Swing, and let go on my call.",
    },
  },
  Hole {
    name: "The Long Way Home",
    lesson: "There are two logs, and so you need two ramps. One ring of waves can give you both.",
    par: 5,
    skips_needed: 3,
    layout: Layout {
      cup: Spot { x: 27.0, y: -1.0 },
      obstacles: [
        :bough(6.0, 0.9),
        :log(11.0, -4.0, 1.0),
        :rock(Spot { x: 11.2, y: 2.4 }, 1.3, 1.4),
        :log(18.0, -3.6, 2.8),
      ],
    },
    tip: Tip {
      launch: Launch { aim: -5, loft: 10, speed: 155, spin: 4500 },
      pebble: Spot { x: 9.5, y: 1.0 },
      advice: "Throw the pebble, and let its ring grow wide. Hold Swing, and let go on my call.",
    },
  },
]
