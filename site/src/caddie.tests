import test_tabs { BrowserTab, becomes_true, css, wait }
import ./course { HoleNumber, hole, hole_count }
import ./playing { open_game, open_hole, result, take_advice }
import ./swings { advised }

test "a player who takes a quarter of a second to let go on the call finishes the last hole" {
  var play = advised(9, 0)
  tip = hole(9).tip
  while play.now < 6000 and call(play, tip.launch) != :now { play.advance(4) }

  // Holding Swing slows the pond to a quarter.
  expect play.would_make(tip.launch, delay: 250 / 4)
}

test "whoever takes 0.15 to 0.4 seconds to answer the first call finishes the hole" {
  set_time_limit(120s)

  // These pauses meet the springs and the breeze at different points in their cycles.
  var play = advised(each(1..=hole_count), each(0, 700, 2100, 2700, 61_700))
  (launch, deadline) = (play.hole.tip.launch, play.now + 5000)

  // With Swing held, a frame is 4 ms of the pond's time.
  while play.now < deadline and call(play, launch) != :now { play.advance(4) }
  expect play.now < deadline
  for reaction in 152..=400 by 8 { expect play.would_make(launch, delay: reaction / 4) }
}

// Where a shot barely works, a millisecond's difference can spoil it, and the caddie hasn't time to
// try every one.
test "99 in 100 swings that answer any call finish the hole" {
  set_time_limit(120s)
  var play = advised(each(3..=hole_count), 0), swings = 0, misses = 0
  launch = play.hole.tip.launch
  for frame in 0..1250 {
    if call(play, launch) == :now {
      swings += 1
      if not play.would_make(launch, delay: frame % 101) { misses += 1 }
    }

    play.advance(4)
  }

  expect swings >= 50 and misses * 100 <= swings
}

test "while the water waits, the caddie calls just the swings that finish the hole" {
  var play = advised(3, 0), calls = List<Call>()
  launch = play.hole.tip.launch
  for _ in 0..100 {
    play.advance(25)
    play.swing(launch)
    play.advance(20_000)
    is_made = play.outcome() is some(:made(_))
    play.take_back()
    calls.push(call(play, launch))
    expect calls.last() == if is_made { Call.now } else { Call.wait }
    play.let_run()
  }

  expect calls.has(:now) and calls.has(:wait)
}

fn call_shown(tab: BrowserTab) -> Text { tab.texts(css(".call")).join("") }

fn follow_caddie(tab: BrowserTab, number: HoleNumber) {
  take_advice(tab, number)
  expect becomes_true(8s, () => call_shown(tab) is "Get ready…" | "Now!")
  tab.key_down("space")
  expect becomes_true(8s, () => call_shown(tab) == "Now!")

  // Nobody lets go at once.
  wait(200ms)
  tab.key_up("space")
}

test "someone who follows the caddie finishes all nine holes" with test_tabs {
  set_time_limit(4m)
  tab = open_game()
  for number in 1..=hole_count {
    expect tab.texts(css(".hole h2")) == ["{number}. {hole(number).name}"] and call_shown(tab) == ""
    follow_caddie(tab, number)
    expect result(tab)[0].ends_with("skips!")
    tab.click(if number < hole_count { "Next hole" } else { "See your card" })
  }

  expect tab.is_visible("You've crossed all nine!")
}

test "the caddie never calls a swing at the log on flat water" with test_tabs {
  tab = open_hole(3)
  tab.press("c")
  expect not becomes_true(3s, () => call_shown(tab) != "Not yet")
  tab.press("space")
  expect result(tab)[0] == "Hit the log"
}
