// A slice through the water along the ball's path, at one contact. Heights and angles are to scale.
import browser
import ../contact { Contact }
import ../layout { Layout, ball_radius }
import ../obstacle { Obstacle }
import ../shot { Shot }
import ../vector { Point, Spot, heading }
import ../water { Surface, Time }
import ../words
import ./banks
import ./brush { Pen }
import ./camera { Pixel }
import ./labels { Label, Room }

const backdrop = "#12343d"

// A sunk ball drifts less than a meter before its close-up ends, so that's as far ahead as a solid
// is looked for, in steps of 2 cm.
const longest_drift = 1.0
const drift_steps = 50
const drift_step = longest_drift / F64(drift_steps)

// The contact is in the middle of the canvas, and still water is at the height `water_line`.
pub type Slice {
  layout: Layout,
  pub readonly contact: Contact,
  width: F64,
  height: F64,
  water_line: F64,
  scale: F64,
  // This is -1 if the ball comes to its contact from the right.
  facing: F64 = 1.0,
  // How many meters a sunk ball can drift before it meets a rock or a log.
  room_ahead: F64 = longest_drift,
}

// The gauge is too small for labels, so it's closer in, and has more room for the water.
pub fn Slice.for_gauge(layout: Layout, contact: Contact, width: F64, height: F64) -> Slice {
  Slice { layout, contact, width, height, water_line: height * 0.7, scale: width / 3.2 }
}

// The replay's close-up of one of a shot's contacts.
pub fn Slice.for_replay(shot: Shot, index: Int, width: F64, height: F64) -> Slice {
  contact = shot.contacts()[index]
  hit = hit_before(shot, contact)
  water_line = height * 0.76
  Slice {
    layout: shot.layout,
    contact,
    width,
    height,
    water_line,
    scale: replay_scale(hit, width, water_line),
    // If the ball was knocked back, the green stays on the right, as it is in the strip.
    facing: if hit is not none and contact.motion.x < 0.0 { -1.0 } else { 1.0 },
    room_ahead: room_to_drift(shot, heading_of(contact)),
  }
}

// What the ball had hit by the time of this contact.
fn hit_before(shot: Shot, contact: Contact) -> Obstacle? {
  knock = try shot.knock
  if knock.time <= contact.time { knock.obstacle } else { none }
}

// The picture is 4.2 m wide, unless it has to stand back to show half a meter of the branches that
// were hit.
fn replay_scale(hit: Obstacle?, width: F64, water_line: F64) -> F64 {
  usual = width / 4.2
  some(:bough(_, clearance)) = hit else return usual
  min(usual, water_line / (clearance + 0.5))
}

// The way is felt a step at a time, and ends a step short of the first solid.
fn room_to_drift(shot: Shot, way: Spot) -> F64 {
  for step in 0..drift_steps {
    meters = F64(step) * drift_step
    next = shot.last_place() + (way * (meters + drift_step)).at_height(0.0)
    if shot.layout.solid_at(next) is not none { return meters }
  }

  longest_drift
}

fn heading_of(contact: Contact) -> Spot { heading(contact.motion.spot().degrees()) }

fn Slice.ahead(self) -> Spot { heading_of(@contact) }

fn Slice.project(self, point: Point) -> Pixel {
  along = (point.spot() - @contact.place.spot()).dot(@ahead()) * @facing
  Pixel { x: @width / 2.0 + along * @scale, y: @water_line - point.z * @scale, scale: @scale }
}

// The place on the map that's shown this many pixels from the left edge.
fn Slice.spot_at(self, x: F64) -> Spot {
  @contact.place.spot() + @ahead() * ((x - @width / 2.0) / @scale * @facing)
}

// The pixel that lies this many meters from the contact, at an angle above the way ahead.
fn Slice.ray(self, degrees: F64, meters: F64) -> Pixel {
  way = heading(degrees) * meters
  @project(@contact.place + (@ahead() * way.x).at_height(way.y))
}

pub fn Slice.draw_water(self, pen: Pen, surface: Surface) {
  pen.fill_style = backdrop
  pen.fill_rect(0, 0, @width, @height)
  top = List.filled_by(141, i => {
    spot = @spot_at(F64(i) / 140.0 * @width)
    @project(spot.at_height(surface.at(spot).height))
  })

  brush.trace(pen, top)
  pen.line_to(@width, @height)
  pen.line_to(0, @height)
  depths = pen.create_linear_gradient(0, @water_line - 0.1 * @scale, 0, @height)
  depths.add_color_stop(0, "#3aa6cf")
  depths.add_color_stop(1, "#176594")
  pen.fill_style = depths
  pen.fill()
  brush.stroke(pen, top, 2.0, "#bfeeff")
  @draw_land(pen)
}

// A surface's waves go on past the shore, so the land is drawn over them, crests and all.
fn Slice.draw_land(self, pen: Pen) {
  for bank in banks.across(@layout, @width, x => @spot_at(x)) {
    pen.fill_style = backdrop
    pen.fill_rect(bank.left, 0, bank.width, @water_line)
    pen.fill_style = brush.grass
    pen.fill_rect(bank.left, @water_line, bank.width, @height - @water_line)
  }
}

pub fn Slice.draw_obstacles(self, pen: Pen) {
  for obstacle in @layout.obstacles {
    color = match obstacle {
      :bough(..) => brush.leaves
      :log(..) => brush.wood
      :rock(..) => brush.stone
    }

    brush.fill(pen, @outline(obstacle), color)
  }
}

// The part of an obstacle that lies in the slice. A slice is as thick as the ball, so that it has
// even a rock that the ball only grazed.
fn Slice.outline(self, obstacle: Obstacle) -> List<Pixel> {
  aside = @ahead().turned_left() * ball_radius
  var tops = List<Pixel>(), bottoms = List<Pixel>(), x = 0.0
  while x <= @width {
    spot = @spot_at(x)
    spans = [spot - aside, spot, spot + aside].filter_map(it => obstacle.span_at(it))
    if spans.map(span => span.top).max() is some(top) { tops.push(@project(spot.at_height(top))) }
    if spans.map(span => span.bottom).min() is some(bottom) {
      bottoms.push(@project(spot.at_height(bottom)))
    }

    x += 1.0
  }

  tops + bottoms.reversed()
}

// The wedge holds every path that's flat enough to skip, and it tilts with the water.
pub fn Slice.draw_angles(self, pen: Pen) {
  impact = @contact.impact()
  behind = 180.0 + impact.ramp
  arc = List.filled_by(13, i => @ray(behind - impact.steepest_skip() * F64(i) / 12.0, 1.5))
  brush.fill(pen, [@ray(0.0, 0.0)] + arc, "rgb(141 240 184 / 0.22)")
  brush.stroke(pen, [@ray(0.0, 0.0), arc[12]], 1.0, brush.mint)
  brush.stroke(pen, [@ray(behind, 1.5), @ray(impact.ramp, 0.7)], 1.0, brush.mint)

  color = if impact.verdict() == :held { "white" } else { brush.coral }
  brush.stroke(pen, [@ray(0.0, 0.0), @ray(180.0 - impact.descent, 1.7)], 2.0, color)
  if impact.verdict() == :held {
    pen.set_line_dash([2.0, 6.0])
    brush.stroke(pen, [@ray(0.0, 0.0), @ray(impact.exit_climb(), 1.9)], 2.0, brush.gold)
    pen.set_line_dash(List<F64>())
  }
}

pub fn Slice.draw_labels(self, pen: Pen, shot: Shot) {
  // The figures that are written are those that the contact was judged on.
  spec judged = words.figures(@contact.impact())
  claim if succeeds {
    any brush.label(_, text, _, _, _, _) returned _ { text == judged.angle }
  }

  claim if succeeds {
    any brush.label(_, text, _, _, _, _) returned _ { text == "limit {judged.limit}" }
  }

  claim if succeeds {
    any brush.label(_, text, _, _, _, _) returned _ { text.starts_with(judged.speed) }
  }

  (angle, limit, facts) = @labels(shot)
  draw_label(pen, angle)
  draw_label(pen, limit)
  draw_label(pen, facts)
}

fn draw_label(pen: Pen, label: Label) {
  brush.label(pen, label.text, label.x, label.y, label.size, label.color)
}

// Each label is as near to what it measures as the ball allows.
fn Slice.labels(self, shot: Shot) -> (Label, Label, Label) {
  impact = @contact.impact()
  figures = words.figures(impact)
  size = (@width / 58.0).clamp(11.0, 15.0)

  // A steep path leaves by the top of the picture.
  headroom = (@ray(0.0, 0.0).y - size) / @scale
  path = @ray(180.0 - impact.descent, min(1.7, headroom / heading(impact.descent).y.abs()))
  angle = Label {
    text: figures.angle,
    x: path.x - size * 1.6 * @facing,
    y: path.y,
    size,
    color: if impact.verdict() == :too_steep { brush.coral } else { "white" },
  }

  edge = @ray(180.0 + impact.ramp - impact.steepest_skip(), 1.1)
  limit = Label {
    text: "limit {figures.limit}",
    x: edge.x + size * 2.0 * @facing,
    y: edge.y - size,
    size,
    color: brush.mint,
  }

  // This has to fit beside a ball that drops down the middle.
  ramp = if @width < 500.0 { "ramp" } else { "on a ramp of" }
  facts = Label {
    text: "{figures.speed}, {ramp} {words.signed_degrees(impact.ramp)}",
    x: @width * (0.5 + 0.06 * @facing),
    y: size * 1.3,
    size,
    color: if impact.verdict() == :too_slow { brush.coral } else { "white" },
  }

  // The replay follows the ball for less than 320 ms on each side of a contact.
  track = List.filled_by(161, i => @ball_at(shot, @contact.time - 320 + i * 4))
  var room = Room { width: @width, height: @height, track, radius: ball_radius * @scale }
  (room.place(angle), room.place(limit), room.place(facts))
}

fn seconds_sunk(shot: Shot, time: Time) -> F64 {
  if shot.ending == :sank { F64(max(time - shot.end(), 0)) / 1000.0 } else { 0.0 }
}

// The middle of the ball. One that has sunk is shown drifting down, and on as far as there's room.
fn Slice.ball_at(self, shot: Shot, time: Time) -> Pixel {
  seconds = seconds_sunk(shot, time)
  onward = min(min(@contact.motion.spot().length() * 0.3, 3.0) * seconds, @room_ahead)
  @project(shot.place_at(time) + (@ahead() * onward).at_height(ball_radius - 0.8 * seconds))
}

pub fn Slice.draw_ball(self, pen: Pen, shot: Shot, time: Time) {
  middle = @ball_at(shot, time)
  radius = ball_radius * @scale
  pen.global_alpha = max(1.0 - seconds_sunk(shot, time) * 3.0, 0.45)
  brush.dot(pen, middle.x, middle.y, radius, "#c5d3dc")
  brush.dot(pen, middle.x + radius * 0.1, middle.y - radius * 0.1, radius * 0.85, "white")

  // The dimples turn backward, though far more slowly than they really would.
  for dimple in 0..7 {
    way = heading(F64(dimple) * 360.0 / 7.0 - F64(time) * @contact.spin / 1500.0) * (radius * 0.58)
    brush.dot(pen, middle.x + way.x, middle.y + way.y, radius * 0.11, "#b3c3ce")
  }

  pen.global_alpha = 1.0
}

pub fn Slice.draw_spray(self, pen: Pen, time: Time) {
  age = F64(time - @contact.time) / 1000.0
  if age <= 0.0 { return }
  for drop in 0..26 {
    vigor = 1.2 + (F64(drop) * 7.3).sin().abs() * (1.5 + @contact.motion.length() * 0.2)
    pixel = @ray(15.0 + F64(drop) * 4.2, vigor * age)
    y = pixel.y + 4.9 * age * age * @scale
    radius = @scale * (0.008 + 0.004 * F64(drop % 3))
    if y < @water_line { brush.dot(pen, pixel.x, y, radius, "#d8f5ff") }
  }
}
