// The close-up replay of a shot's contacts.
import browser
import fields
import icons { Icon }
import extra/data_table
import widgets/dialog
import ./draw/brush
import ./draw/closeup { Slice }
import ./draw/strip { Strip }
import ./reel
import ./shot { Shot }
import ./state/panels
import ./words

const frames_a_second = 60.0

pub view Replay(shot: Shot) {
  var frame = 0
  var is_playing = true
  live shown = reel.contact_index(@frame)
  live last = shot.contacts().size - 1

  task roll {
    run while @is_playing

    if @frame == reel.last_frame(shot) { @frame = 0 }
    (first_frame, started) = (@frame, await Window.next_frame())
    while @frame < reel.last_frame(shot) {
      elapsed = await Window.next_frame() - started
      frames = (elapsed * frames_a_second / 1000.0).to_int_clamped(0, reel.last_frame(shot))
      @frame = min(first_frame + frames, reel.last_frame(shot))
    }

    @is_playing = false
  }

  fn stop_at(chosen: Int) {
    @is_playing = false
    @frame = chosen
  }

  fn paint_strip(canvas: HTMLCanvasElement) {
    loop {
      draw_strip(canvas, shot, @frame)
      _ = await Window.next_frame()
    }
  }

  fn paint_closeup(canvas: HTMLCanvasElement) {
    loop {
      draw_closeup(canvas, shot, @frame)
      _ = await Window.next_frame()
    }
  }

  <dialog.Dialog class="replay dark" aria-label="Replay" on.close={panels.close()}>
    <header>
      <hgroup>
        <h2>{words.replay_heading(shot)}</h2>
        <p id="last-reason">{words.whole_reason(shot)}</p>
      </hgroup>
      <button on.click={panels.close()}>"Close"</button>
    </header>
    <div class="film">
      <canvas
        id="strip"
        role="img"
        aria-label="The whole shot, from the side"
        on.mount={await paint_strip(element)}
      ></canvas>
      <canvas
        id="closeup"
        role="img"
        aria-label="A close-up of contact {@shown + 1}"
        on.mount={await paint_closeup(element)}
      ></canvas>
    </div>
    <div class="transport">
      // With `autofocus`, a short screen would scroll down to this, and away from the reason.
      <button
        class="icon"
        aria-label={if @is_playing { "Pause" } else { "Play" }}
        on.mount={element.focus(prevent_scroll: true)}
        on.click={@is_playing = not @is_playing}
      >
        <Icon name={if @is_playing { icons.pause } else { icons.play }}/>
      </button>
      <input
        type="range"
        aria-label="Moment"
        min="0"
        max={reel.last_frame(shot)}
        value={@frame}
        on.input={stop_at(value)}
      />
      <span id="shown">"Contact {@shown + 1} of {@last + 1}"</span>
    </div>
    <Contacts shot={shot} shown={@shown} on.choose={stop_at(reel.frame_of_touch(value))}/>
  </dialog.Dialog>
}

fn draw_closeup(canvas: HTMLCanvasElement, shot: Shot, frame: Int) {
  // The water is the shot's own, at the moment for which the ball is drawn.
  claim before Slice.draw_water(sliced, _, surface) {
    identical(sliced.contact, shot.contacts()[reel.contact_index(frame)])
      and identical(surface, shot.wake.pond.surface(reel.time_at(shot, frame)))
  }

  claim before Slice.draw_ball(_, _, drawn, moment) {
    identical(drawn, shot) and moment == reel.time_at(shot, frame)
  }

  claim if succeeds { Slice.draw_water.calls.size == 1 }

  (pen, width, height) = brush.prepare(canvas)
  time = reel.time_at(shot, frame)
  slice = Slice.for_replay(shot, reel.contact_index(frame), width, height)
  slice.draw_water(pen, shot.wake.pond.surface(time))
  slice.draw_obstacles(pen)
  slice.draw_angles(pen)
  slice.draw_spray(pen, time)
  slice.draw_ball(pen, shot, time)
  slice.draw_labels(pen, shot)
}

fn draw_strip(canvas: HTMLCanvasElement, shot: Shot, frame: Int) {
  (pen, width, height) = brush.prepare(canvas)
  strip = Strip { layout: shot.layout, width, height }
  strip.draw(pen, shot, reel.contact_index(frame), reel.time_at(shot, frame))
}

// A knock isn't a contact, so its line has no index and no figures.
data Line {
  index: Int? = none,
  speed: Text = "",
  ramp: Text = "",
  angle: Text = "",
  limit: Text = "",
  result: Text,
}

Line is fields.Fields

fn lines_of(shot: Shot) -> List<Line> {
  var lines = List.filled_by(shot.contacts().size, index => {
    impact = shot.contacts()[index].impact()
    figures = words.figures(impact)
    Line {
      index,
      speed: figures.speed,
      ramp: words.signed_degrees(impact.ramp),
      angle: figures.angle,
      limit: figures.limit,
      result: words.effect(impact),
    }
  })

  if shot.knock is some(knock) {
    earlier = shot.contacts().count(contact => contact.time < knock.time)
    lines.insert(earlier, Line { result: "Hit the {knock.obstacle.name()}" })
  }

  lines
}

view Contacts(shot: Shot, shown: Int, on.choose: Int) {
  live columns = [
    data_table.column("index", "#", sortable: false),
    data_table.column("speed", "Speed", sortable: false, numeric: true),
    data_table.column("ramp", "Ramp", sortable: false, numeric: true),
    data_table.column("angle", "Angle", sortable: false, numeric: true),
    data_table.column("limit", "Limit", sortable: false, numeric: true),
    data_table.column("result", "Result", sortable: false),
  ]
  live table = data_table.table(
    lines_of(shot),
    line => if line.index is some(index) { "{index}" } else { "knock" },
    @columns,
    query: data_table.Query { page_size: 100 },
  )

  <data_table.Table table={@table} label="Contacts" class="contacts" cards={false}>
    view cell(line, field) {
      if field != "index" {
        "{@table.cell_text(line, field)}"
      } else if line.index is some(index) {
        <button
          class="link row-link"
          aria-label="Contact {index + 1}"
          aria-current={index == shown}
          on.click={on.choose(index)}
        >
          "{index + 1}"
        </button>
      }
    }
  </data_table.Table>
}
