// A whole shot. It's worked out at the swing, and the page then plays it back, so it's the same at
// any frame rate, and the replay shows just what happened.
import ./ball { Ball }
import ./contact { Contact }
import ./launch { Launch }
import ./layout { Layout, lifting_keeps_clear }
import ./obstacle { Obstacle }
import ./vector { Point }
import ./wake { Wake }
import ./water { Pond, Surface, Time }

// No shot lasts this long, in milliseconds.
const longest_shot = 20_000

// A forecast goes on for this long after the second contact.
const forecast_tail = 200

// A contact takes in any touch in the next this many milliseconds. A rising wave can catch up with
// a ball that's leaving it, and that mustn't be worth a skip in every millisecond.
const contact_time = 20

pub type Ending = sank | holed | stopped

// `place` is where the ball met the obstacle, before it was moved clear.
pub data Knock { obstacle: Obstacle, time: Time, place: Point }

pub type Shot {
  pub readonly layout: Layout,
  pub readonly start: Time,
  // This has the ball's place at each millisecond from the start.
  pub readonly path: List<Point>,
  pub readonly wake: Wake,
  pub readonly knock: Knock? = none,
  // This is none only for a forecast, which stops partway.
  pub readonly ending: Ending? = none,
  ball: Ball,
  // Whether the ball is on the water at the end of its path.
  is_wet: Bool = false,
}
  claim @path.size > 0 and identical(@path[@path.size - 1], @ball.place)
  claim @start + @path.size - 1 <= Int.max_value()  // Each place's time fits in a Time.
  // A ball sinks if a contact fails to hold it, and in no other way.
  claim (@ending == :sank) == (@wake.tally.contacts.last() is some(last) and not last.is_held())
  // The ball that's played back is at each contact's place at that contact's time.
  claim every contact in @wake.tally.contacts {
    0 < contact.time - @start < @path.size
      and identical(@path[contact.time - @start], contact.place)
      and @layout.ground(contact.place.spot()) == :water
  }
  // No bounce is missed: a ball that comes down on the water makes a contact, unless it has made
  // one in the last 20 ms.
  claim every i in 1..@path.size {
    if @wake.pond.surface(@start + i - 1) returns before {
      if @wake.pond.surface(@start + i) returns after {
        if is_off_water(@layout, before, @path[i - 1]) and is_down(@layout, after, @path[i]) {
          any contact in @wake.tally.contacts { i - 20 <= contact.time - @start <= i }
        }
      }
    }
  }
  // No touch is counted twice: contacts are more than 20 ms apart, and the ball comes to each of
  // them from off the water.
  claim every index in 1..@wake.tally.contacts.size {
    @wake.tally.contacts[index].time - @wake.tally.contacts[index - 1].time > 20
  }
  claim every contact in @wake.tally.contacts {
    if @wake.pond.surface(contact.time - 1) returns surface {
      is_off_water(@layout, surface, @path[contact.time - @start - 1])
    }
  }
  claim if @wake.pond.surface(@start + @path.size - 1) returns surface {
    @is_wet != is_off_water(@layout, surface, @ball.place)
  }
  // From its knock on, the ball is never in a rock or a log, and so makes no contact in one.
  claim if @knock is some(knock) {
    every i in 0..@path.size {
      if @start + i >= knock.time { not @layout.is_in_solid(@path[i]) }
    }
  }
  // A holed ball is down in the cup, and was slow enough to drop.
  claim if @ending == :holed {
    @ball.place.z == 0.0
      and @ball.place.spot().distance_to(@layout.cup) <= 0.2
      and @ball.motion.spot().length() <= 1.7
  }
  // A stopped ball is at rest on land.
  claim if @ending == :stopped {
    @ball.place.z == 0.0
      and @layout.ground(@ball.place.spot()) != :water
      and @ball.motion == Point {}
  }

spec fn is_off_water(layout: Layout, surface: Surface, place: Point) -> Bool {
  layout.ground(place.spot()) != :water or place.z - surface.at(place.spot()).height > 0.0
}

spec fn is_down(layout: Layout, surface: Surface, place: Point) -> Bool {
  layout.ground(place.spot()) == :water and place.z - surface.at(place.spot()).height <= 0.0
}

pub fn Shot.played(layout: Layout, pond: Pond, launch: Launch, time: Time) -> Shot {
  claim result.start == time and identical(result.wake.found, pond)
  claim identical(result.layout, layout)

  var shot = Shot.begun(layout, pond, launch, time)
  while shot.ending is none and shot.path.size < longest_shot { shot.step() }
  shot
}

// The start of the shot that would be played now. It shows all of the first bounce, and which way
// the second one goes.
pub fn Shot.forecast(layout: Layout, pond: Pond, launch: Launch, time: Time) -> Shot {
  claim result.start == time and identical(result.wake.found, pond)
  claim identical(result.layout, layout)

  var shot = Shot.begun(layout, pond, launch, time)
  while not shot.is_forecast_done() { shot.step() }
  shot
}

// A ball loses its spin when it hits an obstacle or the grass.
fn Shot.is_forecast_done(self) -> Bool {
  is_past_second = @contacts().get(1) is some(second) and @end() >= second.time + forecast_tail
  @ending is not none or @ball.spin == 0.0 or is_past_second
}

fn Shot.begun(layout: Layout, pond: Pond, launch: Launch, time: Time) -> Shot {
  ball = Ball.struck(launch)
  Shot { layout, start: time, path: [ball.place], wake: Wake(pond), ball }
}

pub fn Shot.contacts(self) -> [Contact] { @wake.tally.contacts }
pub fn Shot.skips(self) -> Int { @wake.tally.skips }
pub fn Shot.end(self) -> Time { @start + @path.size - 1 }
pub fn Shot.last_place(self) -> Point { @path[@path.size - 1] }

pub fn Shot.place_at(self, time: Time) -> Point {
  claim every contact in @contacts() {
    if contact.time == time { identical(result, contact.place) }
  }

  claim if time >= @start + @path.size - 1 { identical(result, @last_place()) }

  @path[(time - @start).clamp(0, @path.size - 1)]
}

pub fn Shot.skips_by(self, time: Time) -> Int {
  // The count that's shown starts from nothing, and ends at the count that's judged.
  claim if time <= @start { result == 0 }
  claim if time >= @start + @path.size - 1 { result == @skips() }

  @contacts().count(contact => contact.is_held() and contact.time <= time)
}

// The count goes up by one just as a contact holds, and at no other time.
pub proof fn skips_are_counted_as_they_happen(shot: Shot, before: Time, time: Time) {
  require time == before + 1

  spec is_skipping = any contact in shot.contacts() { contact.time == time and contact.is_held() }
  claim shot.skips_by(time) == shot.skips_by(before) + (if is_skipping { 1 } else { 0 })
}

fn Shot.step(edit self) {
  require @ending is none

  time = @end() + 1
  var ball = copy @ball
  ball.fly()
  if @knock is none and @layout.obstacle_at(ball.place) is some(obstacle) {
    @knock = Knock { obstacle, time, place: ball.place }
    ball.rebound()
  }

  if @knock is some(knock) { ball.slide_clear(@layout, knock.place.spot()) }

  if @layout.ground(ball.place.spot()) == :water {
    @cross_water(edit ball, time)
  } else {
    @cross_land(edit ball, time)
  }
}

// Ends a millisecond in which there was no contact, with the ball here.
fn Shot.move(edit self, ball: Ball, time: Time, is_wet: Bool = false) {
  require @ending is none, time == @end() + 1
  proved require @is_still_touching(time) or not is_wet
  proved require @knock is none or not @layout.is_in_solid(ball.place)
  proved require if @wake.pond.surface(time) returns surface {
    is_wet != is_off_water(@layout, surface, ball.place)
  }

  @ball = ball
  @path.push(ball.place)
  @is_wet = is_wet
}

// Whether a touch of the water at this time would be part of the last contact.
fn Shot.is_still_touching(self, time: Time) -> Bool {
  @is_wet or (@contacts().last() is some(last) and time - last.time <= contact_time)
}

fn Shot.cross_water(edit self, edit ball: Ball, time: Time) {
  require @ending is none, time == @end() + 1
  proved require @layout.ground(ball.place.spot()) == :water
  proved require @knock is none or @layout.solid_at(ball.place) is none

  water = @wake.pond.surface(time).at(ball.place.spot())
  if ball.place.z - water.height > 0.0 { return @move(ball, time) }
  if @is_still_touching(time) {
    ball.ride(water)
    return @move(ball, time, is_wet: true)
  }

  contact = @wake.touch(ball, time)
  prove @knock is none or not @layout.is_in_solid(contact.place) by {
    if @knock is not none { lifting_keeps_clear(@layout, ball.place, water.height) }
  }

  @ball = Ball {
    place: contact.place,
    motion: contact.exit_motion(),
    spin: contact.impact().exit_spin(),
  }

  @path.push(contact.place)
  @is_wet = true
  if not contact.is_held() { @ending = :sank }
}

fn Shot.cross_land(edit self, edit ball: Ball, time: Time) {
  require @ending is none, time == @end() + 1
  proved require @layout.ground(ball.place.spot()) != :water
  proved require @knock is none or @layout.solid_at(ball.place) is none

  if ball.place.z > 0.0 { return @move(ball, time) }

  ball.meet_grass(@layout)
  @move(ball, time)
  if ball.drops_into(@layout.cup) {
    @ending = :holed
  } else if ball.is_still() {
    @ending = :stopped
  }
}
