import test_tabs { css, wait }
import ./course { hole }
import ./launch { Launch }
import ./launches { good_on_third }
import ./play { Play }
import ./playing {
  degrees_in, open_game, open_hole, open_third_on_a_wave, result, set_launch, water_level,
}
import ./vector { heading }

with test_tabs

test "the gauge draws the wave that the ball would meet, which isn't there yet" {
  set_time_limit(120s)
  tab = open_hole(3)
  set_launch(tab, good_on_third)
  wait(1s)
  tab.click("Throw pebble")
  wait(2200ms)

  var play = Play(hole(3))
  play.throw_pebble(hole(3).tip.pebble)
  play.advance(2200)
  contact = play.forecast(good_on_third).contacts()[0]
  expect degrees_in(tab.texts(css(".gauge dd"))[0]).is_near(contact.impact().ramp, 0.2)

  // These are clear of the lines that show the angles. A pixel is 1.5 cm, and the wave is 10 high.
  for meters in [-1.25, -1.0, -0.75, 0.75, 1.0, 1.25, 1.5] {
    met = play.pond.surface(contact.time).at(contact.place.spot() + heading(6.0) * meters)
    expect water_level(tab, css(".gauge canvas"), 3.2, 0.7, meters).is_near(met.height, 0.012)
  }
}

test "the ball meets just what the gauge showed as it was hit" {
  set_time_limit(120s)
  tab = open_hole(4)
  wait(2400ms)
  shown = tab.texts(css(".gauge dd"))
  tab.click("Swing")
  _ = result(tab)
  tab.click("Replay")
  expect degrees_in(shown[0]).abs() > 1.0
    and tab.texts(css("tbody tr:first-child td"))[2..5] == shown
}

test "an angle that's just too steep doesn't read as its limit, in the gauge or the replay" {
  set_time_limit(120s)
  tab = open_game()
  set_launch(tab, Launch { aim: 0, loft: 49, speed: 109, spin: 1800 })
  expect tab.texts(css(".gauge dd"))[1..] == ["16.6003°", "16.6000°"]
  tab.resize(390, 800)
  expect not tab.overflows_horizontally(css(".gauge dl"))
  tab.click("Swing")
  _ = result(tab)
  tab.click("Replay")
  expect tab.texts(css("tbody td"))[3..] == ["16.6003°", "16.6000°", "Sank: too steep"]
}

test "the gauge gives the first contact's angle and limit, and warns when it's too steep" {
  tab = open_game()

  // From 0.5 m up, a level ball at 10 m/s comes down at about 17.3 degrees with little backspin.
  set_launch(tab, Launch { aim: 0, loft: 0, speed: 100, spin: 1000 })
  [ramp, angle, limit] = tab.texts(css(".gauge dd")) else panic("the gauge has three figures")
  expect ["0.0°", "+0.1°", "−0.1°", "+0.2°", "−0.2°"].has(ramp) and angle.starts_with("17.")
  expect limit == "15.0°" and tab.count(css(".gauge .bad")) == 1
  tab.type("Backspin", "4000")
  expect tab.texts(css(".gauge dd"))[2] == "21.0°" and tab.count(css(".gauge .bad")) == 0
}

test "the gauge's angle takes in the ramp of a passing wave" {
  tab = open_third_on_a_wave()
  figures = tab.texts(css(".gauge dd")).map(figure => degrees_in(figure))
  expect figures[0] > 5.0 and (figures[1] - figures[0]).is_near(10.7, 0.4)
}
