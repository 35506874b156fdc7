// A swing from start to finish, and the page as a whole.
import test_tabs { css, wait }
import ./launch { Launch }
import ./launches { good_on_third, safe_shot }
import ./playing { choose_hole, hit, open_game, result, set_launch, settings, skip_count }

with test_tabs

test "the first swing skips and falls short, and the skips are counted as they happen" {
  tab = open_game()
  expect skip_count(tab) == "0 skips, 3 needed"
  tab.click("Swing")

  // The first two contacts come at about 0.65 and 1.3 seconds, at the pace of play.
  wait(1s)
  expect skip_count(tab) == "1 skip, 3 needed" and tab.count(css(".result")) == 0
  expect tab.count(css(".pips .lit")) == 1 and tab.count(css(".pips i")) == 3
  expect result(tab) == ["Sank after 7 skips", "It was down to 5.0 m/s, and a skip needs 5.5."]
  expect skip_count(tab) == "7 skips, 3 needed" and tab.count(css(".pips .lit")) == 7
}

test "README.md's example finishes the first hole, and the third with a pebble" {
  set_time_limit(120s)
  tab = open_game()
  hit(tab, safe_shot)
  expect result(tab) == ["On the green, with 4 skips!", "It stopped 1.3 m from the cup."]
  choose_hole(tab, 3)
  set_launch(tab, good_on_third)
  tab.set_frame_rate(10)
  wait(200ms)
  tab.click("Throw pebble")
  wait(each(1700ms, 2100ms))
  tab.click("Swing")
  expect result(tab)[0] == "On the green, with 2 skips!"
}

test "a normal shot hits the branches" {
  tab = open_game()
  set_launch(tab, Launch { aim: 25, loft: 150, speed: 200, spin: 1000 })
  expect settings(tab) == ["2.5° right", "15.0°", "20.0 m/s", "1,000 rpm"]
  tab.click("Swing")
  expect result(tab)[0] == "Hit the branches"
}

test "a ball that gets there with too few skips doesn't count" {
  set_time_limit(120s)
  tab = open_game()
  hit(tab, Launch { aim: -20, loft: 10, speed: 180, spin: 5000 })
  expect result(tab)
    == ["That doesn't count", "It got there with 2 of the 3 skips that this hole needs."]
}

test "nothing that's pressed at random breaks the page" {
  set_time_limit(3m)
  open_game().run_random_steps(40)
}
