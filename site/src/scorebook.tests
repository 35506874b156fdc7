import ./course { HoleNumber, hole }
import ./launch { Launch }
import ./launches { ace, safe_shot, sinker }
import ./vector { Spot }

fn Scorebook.round(self) -> Round { @latest else panic("no round has been started") }
fn Scorebook.pond(self) -> Play { Play(hole(@round().next_hole() else panic("it's finished"))) }

fn Scorebook.hit(edit self, launch: Launch) {
  var play = @pond()
  expect @make(@round().id, :swing, play)
  play.swing(launch)
  play.advance(20_000)
  expect @make(@round().id, :settle, play)
}

// Plays a round that has these shots on the first hole, and picks up the rest.
fn Scorebook.play_round(edit self, launches: [Launch]) {
  expect @start(may_discard: false)
  for launch in launches { @hit(launch) }
  while @has_unfinished() { expect @make(@round().id, :pick_up, @pond()) }
}

test "the best is the lowest total, and a tie keeps the earlier" {
  var book = Scorebook()
  book.play_round([])
  expect book.best?.total() == 81 and book.best?.over_par() == 45 and book.is_latest_best()
  book.play_round([safe_shot])
  expect book.best?.total() == 76 and book.is_latest_best()
  best = book.best
  for launches in [[sinker, sinker, ace], [sinker, sinker, safe_shot]] {
    book.play_round(launches)
    expect book.best == best and not book.is_latest_best()
  }
}

test "an unfinished round is discarded only with leave, and is never the best" {
  var book = Scorebook()
  expect book.start(may_discard: false)
  book.hit(ace)
  expect not book.start(may_discard: false) and book.round().over_par() == -2
  discarded = book.round().id
  expect book.start(may_discard: true) and book.round().total() == 0 and book.best is none
  expect not book.make(discarded, :pick_up, book.pond()) and book.round().holes_ended() == 0
}

test "losing the ninth hole's last ball finishes the round" {
  var book = Scorebook()
  expect book.start(may_discard: false)
  for _ in 0..8 { expect book.make(1, :pick_up, book.pond()) }
  for _ in 0..10 {
    expect book.has_unfinished() and book.make(1, :swing, book.pond())
    book.lose_ball()
  }

  expect book.best?.total() == 81
}

type Club = sinker | safe_shot | ace | caddies
type Act = swing(Club) | throw | call_caddie | pick_up | wait | resume
data Step { is_second_tab: Bool, act: Act }
type Steps = List<Step> where it.size <= 40

// A round as the rules tell it: the ended holes' scores, and a running count for the next.
data Model { ended: List<Int> = [], strokes: Int = 0, thrown: Int = 0, calls: Int = 0 }

fn Model.limit(self) -> Int { [8, 8, 9, 9, 9, 10, 8, 10, 10][@ended.size] }
fn Model.end(edit self, total: Int) { self = Model { ended: @ended + [min(total, @limit())] } }

test "two tabs that share a round score it as a running count does" (steps: Steps) {
  set_time_limit(120s)
  var book = Scorebook(), model = Model {}
  expect book.start(may_discard: false)
  var tabs: List<(HoleNumber, Play)> = [(1, book.pond()), (1, book.pond())]
  for step in steps {
    if model.ended.size == 9 { break }
    edit tab = tabs[if step.is_second_tab { 1 } else { 0 }]
    is_open = tab.0 == model.ended.size + 1
    is_free = is_open and not tab.1.is_ball_out() and model.strokes < model.limit()
    match step.act {
      :swing(club) => {
        expect book.make(1, :swing, tab.1) == is_free
        if is_free {
          tab.1.swing([sinker, safe_shot, ace, tab.1.hole.tip.launch][Int(club)])
          (model.strokes, model.thrown) = (model.strokes + 1, 0)
        }
      }
      :throw => {
        target = Spot { x: 6.5, y: 0.5 }
        is_thrown = is_free and tab.1.can_throw()
        expect book.make(1, :throw(target), tab.1) == is_thrown
        if is_thrown {
          tab.1.throw_pebble(target)
          model.thrown += 1
          if model.thrown > 1 { model.strokes += 1 }
        }
      }
      :call_caddie => {
        expect book.make(1, :call_caddie, tab.1) == is_open
        if is_open {
          model.calls += 1
          if model.calls == 1 { model.strokes += 2 }
        }
      }
      :pick_up => {
        _ = book.make(1, :pick_up, tab.1)
        if is_open and not tab.1.is_ball_out() { model.end(99) }
      }
      :wait => {
        tab.1.advance(20_000)
        _ = book.make(1, :settle, tab.1)
        if is_open and tab.1.outcome() is some(:made(stars)) {
          model.end(model.strokes + [2, 1, 0][stars - 1])
        }
      }
      :resume => {
        book = json.decode<Scorebook>(json.encode(book))
        book.lose_ball()
        if model.strokes >= model.limit() { model.end(99) }
        number = book.round().next_hole() else 9
        tab = (number, Play(hole(number)))
      }
    }

    is_still_open = tab.0 == model.ended.size + 1
    if is_still_open and not tab.1.is_ball_out() and model.strokes >= model.limit() {
      model.end(99)
    }

    expect book.round().scores.filter_map(score => score.total()) == model.ended
    expect (book.round().scores.get(model.ended.size)?.strokes() else 0) == model.strokes
  }
}
