import ./outcome
import ./play { Play }
import ./shot { Shot }

// The longest time for which a swing would finish the hole, in the next five seconds.
fn longest_window(take play: Play) -> Int {
  var longest = 0, run = 0
  for _ in 0..125 {
    play.advance(40)
    run = if play.would_make(play.hole.tip.launch) { run + 40 } else { 0 }
    longest = max(longest, run)
  }

  longest
}

test "the caddie's tip gives a fair chance on every hole, whenever it's followed" {
  set_time_limit(120s)
  number = each(1..=hole_count)
  var play = Play(hole(number))
  play.advance(each(0, 1300, 61_700))
  if number is 3 | 5 | 7 | 9 { play.throw_pebble(play.hole.tip.pebble) }
  if number == 6 {
    play.swing(play.hole.tip.launch)
    play.advance(1500)
  }

  expect longest_window(play) >= 200
}

test "every tip's pebble lands in open water" {
  expect holes.all(hole => hole.layout.is_open_water(hole.tip.pebble))
}

test "no ball that's aimed at the green gets there without skipping" {
  set_time_limit(120s)
  tried = hole(each(1..=hole_count))
  for aim in -120..=120 by 40 {
    for loft in 60..=160 by 10 {
      for speed in 160..=200 by 10 {
        shot = Shot.played(tried.layout, tried.pond(), Launch { aim, loft, speed, spin: 5000 }, 0)
        expect shot.skips() > 0 or outcome.judge(shot, tried.layout, 0) is not :made(_)
      }
    }
  }
}

test "from the third hole on, flat water isn't enough" (number: HoleNumber, launch: Launch) {
  set_time_limit(120s)
  expect number < 3 or not Play(Hole { ..hole(number), springs: [] }).would_make(launch)
}

test "a first swing with the usual launch skips, but falls short" {
  shot = Shot.played(hole(1).layout, hole(1).pond(), Launch {}, 0)
  expect shot.skips() >= 5 and shot.ending == :sank
}
