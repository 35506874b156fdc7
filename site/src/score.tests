import ./card { hole_numbers }
import ./course { HoleNumber, hole }
import ./launch { Launch }
import ./launches { ace, safe_shot, sinker }

const open_water = Spot { x: 6.5, y: 0.5 }

data Visit { score: Score, play: Play }

fn visit(number: HoleNumber) -> Visit {
  Visit { score: Score(hole(number).par), play: Play(hole(number)) }
}

fn Visit.make(edit self, move: Move) -> Bool { @score.make(move, @play) }

fn Visit.swing(edit self, launch: Launch) {
  if @make(:swing) { @play.swing(launch) }
}

fn Visit.throw(edit self, target: Spot) {
  if @make(:throw(target)) { @play.throw_pebble(target) }
}

fn Visit.let_settle(edit self) {
  @play.advance(20_000)
  _ = @make(:settle)
}

fn Visit.hit(edit self, launch: Launch, times: Int = 1) {
  for _ in 0..times {
    @swing(launch)
    @let_settle()
  }
}

expect hole_numbers().map(number => hole(number).par) == [3, 3, 4, 4, 4, 5, 3, 5, 5]

test "a hole scores its swings and its putts" {
  (launch, total) = each((ace, 2), (safe_shot, 4))
  var first = visit(1)
  first.hit(sinker)
  expect first.score.strokes() == 1 and first.score.total() is none
  first.hit(launch)
  expect first.score.total() == total
}

test "the green with too few skips doesn't end the hole, and the ring takes one putt" {
  var second = visit(2)
  second.hit(Launch { aim: 40, loft: 20, speed: 150, spin: 4000 })
  expect second.play.outcome() == :too_few_skips and second.score.total() is none
  second.hit(Launch { aim: 75, loft: 35, speed: 135, spin: 2000 })
  expect second.score.putts() == 1 and second.score.total() == 3
}

test "each ball has one free pebble, which isn't saved up" {
  var first = visit(1)
  first.hit(sinker, times: 2)
  for (price, strokes) in [(0, 2), (1, 3), (1, 4)] {
    expect first.score.pebble_price() == price
    first.throw(open_water)
    first.play.advance(700)
    expect first.score.strokes() == strokes
  }

  first.hit(sinker)
  expect first.score.pebble_price() == 0
}

test "a refused throw costs nothing, and doesn't use up the free pebble" {
  var third = visit(3), fourth = visit(4)
  third.throw(Spot { x: 10.5 })
  third.swing(sinker)
  third.throw(open_water)
  fourth.throw(open_water)
  expect third.score == Score { par: 4, swings: 1 } and fourth.score == Score(4)
}

test "a caddie who's called while the ball is out is paid, and that ball still finishes" {
  var first = visit(1)
  first.hit(sinker, times: 5)
  first.swing(ace)
  expect first.make(:call_caddie) and first.make(:call_caddie) and not first.make(:pick_up)
  expect first.score.strokes() == 8 and first.score.end is none
  first.let_settle()
  expect first.score.end == :putted(0) and first.score.total() == 8
}

test "a pebble that reaches the limit picks the hole up, and a free one doesn't" {
  var first = visit(1)
  first.hit(sinker, times: 7)
  first.throw(open_water)
  expect first.score.end is none
  first.play.advance(700)
  first.throw(open_water)
  expect first.score.end == :picked_up and first.score.total() == 8
}

test "no ball follows the last, even on another pond" {
  var first = visit(1)
  first.hit(sinker, times: 7)
  first.swing(ace)
  expect not first.score.make(:swing, Play(hole(1)))
  expect first.score == Score { par: 3, swings: 8, end: :picked_up }
}
