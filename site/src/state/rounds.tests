// Rounds, played through the page.
import test_tabs { BrowserTab, TestColor, css, wait }
import ../course { HoleNumber }
import ../launch { Launch }
import ../launches { ace, safe_shot, sinker }
import ../playing {
  choose_hole, colors_at, hit, open_game, open_round, pick_up_button, result, set_launch, settings,
  skip_count, standing,
}
import ../vector { Point }

with test_tabs

fn prices(tab: BrowserTab) -> List<Text> { tab.texts(css("#caddie small, #throw small")) }

// Hits a ball that doesn't end the hole, lets the water settle, and returns the headline.
fn miss(tab: BrowserTab, launch: Launch) -> Text {
  hit(tab, launch)
  headline = result(tab)[0]
  expect not tab.is_visible("Next hole")
  wait(10s)
  headline
}

fn play_first_hole(tab: BrowserTab) {
  expect standing(tab) == "hole 1, par 3: 0, E"
  expect miss(tab, sinker) == "Sank after 4 skips"
  hit(tab, safe_shot)
  while tab.count(css(".result")) == 0 {
    expect standing(tab) == "hole 1, par 3: 2, E" and tab.is_disabled(pick_up_button)
    wait(200ms)
  }

  expect result(tab)[..2] == ["Bogey", "You scored 4, from 2 swings and 2 putts."]
  expect standing(tab) == "hole 1, par 3: 4, +1" and tab.count(css(".result .lit")) == 1

  before = (result(tab), skip_count(tab), tab.stored(:local, "rounds"))
  for key in ["space", "p", "c", "left"] { tab.press(key) }
  tab.press_in("Swing", "enter")
  wait(400ms)
  expect (result(tab), skip_count(tab), tab.stored(:local, "rounds")) == before
  expect tab.attribute("Caddie", "aria-pressed") == "false" and prices(tab) == []
  tab.click("Replay")
  expect tab.is_visible("The last contact held")
  tab.click("Close")
}

fn play_second_hole(tab: BrowserTab) {
  expect miss(tab, Launch { aim: 40, loft: 20, speed: 150, spin: 4000 }) == "That doesn't count"
  expect result(tab)[1] == "It got there with 4 of the 6 skips that this hole needs."
  expect standing(tab) == "hole 2, par 3: 1, +1"
  hit(tab, Launch { aim: 75, loft: 35, speed: 135, spin: 2000 })
  expect result(tab)[..2] == ["Par", "You scored 3, from 2 swings and 1 putt."]
  expect standing(tab) == "hole 2, par 3: 3, +1"
}

fn play_third_hole(tab: BrowserTab) {
  tab.set_frame_rate(10)
  expect prices(tab) == ["+2 strokes"]
  for (key, pause, strokes) in [("p", 300ms, 0), ("p", 700ms, 0), ("p", 0s, 1)] {
    tab.press(key)
    expect standing(tab) == "hole 3, par 4: {strokes}, +1"
    expect prices(tab) == ["+2 strokes", "+1 stroke"]
    wait(pause)
  }

  for _ in 0..3 {
    tab.press("c")
    expect standing(tab) == "hole 3, par 4: 3, +1" and prices(tab) == ["+1 stroke"]
  }

  wait(10s)
  tab.click("Swing")
  expect result(tab)[0] == "Hit the log" and standing(tab) == "hole 3, par 4: 4, +1"
  wait(10s)
  expect prices(tab) == []
  tab.click("Throw pebble")
  expect standing(tab) == "hole 3, par 4: 4, +1"
  wait(1800ms)
  tab.click("Swing")
  expect standing(tab) == "hole 3, par 4: 5, +1"
  expect result(tab)[..2]
    == ["+3", "You scored 7, from 2 swings, 1 for pebbles, 2 for the caddie and 2 putts."]
  expect tab.is_visible("On the green, with 2 skips!") and standing(tab) == "hole 3, par 4: 7, +4"
}

fn practice(tab: BrowserTab, number: HoleNumber) {
  choose_hole(tab, number)
  expect standing(tab) == "practice"
}

fn play_fourth_hole(tab: BrowserTab) {
  tab.click("Swing")
  wait(400ms)
  tab.reload()
  expect standing(tab) == "hole 4, par 4: 1, +4" and tab.is_enabled("Swing")

  practice(tab, 1)
  tab.click("Caddie")
  hit(tab, ace)
  expect result(tab)[0].starts_with("In the cup")
  tab.click("Holes")
  expect tab.count(css("tr:nth-child(1) .lit")) == 3
  tab.click("Close")

  tab.click("Resume round")
  expect standing(tab) == "hole 4, par 4: 1, +4" and not tab.has_text(css(".hole"), "Caddie:")
  tab.click(pick_up_button)
  expect result(tab) == ["Picked up", "You scored 9, the limit, after 1 swing and 0 putts."]
  expect standing(tab) == "hole 4, par 4: 9, +9"
}

test "a round counts swings, pebbles, the caddie and putts, through a reload and practice" {
  set_time_limit(5m)
  tab = open_round()
  play_first_hole(tab)
  tab.click("Next hole")
  play_second_hole(tab)
  tab.click("Next hole")
  play_third_hole(tab)
  tab.click("Next hole")
  expect standing(tab) == "hole 4, par 4: 0, +4" and prices(tab) == ["+2 strokes"]
  play_fourth_hole(tab)
}

fn after_sinkers(count: Int) -> BrowserTab {
  tab = open_round()
  for _ in 0..count { expect miss(tab, sinker) == "Sank after 4 skips" }
  tab
}

test "six sinkers and the safe shot make 9, and score 8" {
  set_time_limit(4m)
  tab = after_sinkers(6)
  hit(tab, safe_shot)
  expect result(tab)[..2] == ["+5", "You scored 8, the limit, after 7 swings and 2 putts."]
  expect standing(tab) == "hole 1, par 3: 8, +5"
}

test "seven sinkers and the caddie end the hole at once" {
  set_time_limit(4m)
  tab = after_sinkers(7)
  tab.press("c")
  expect tab.texts(css(".result h3")) == ["Picked up"] and standing(tab) == "hole 1, par 3: 8, +5"
}

test "the eighth sinker is picked up only once it has sunk" {
  set_time_limit(4m)
  tab = after_sinkers(7)
  hit(tab, sinker)
  wait(1s)
  tab.fire_event(pick_up_button, "click")
  expect tab.count(css(".result")) == 0 and standing(tab) == "hole 1, par 3: 8, E"
  expect result(tab)
    == ["Picked up", "You scored 8, from 8 swings and 0 putts.", "Sank after 4 skips"]
  expect standing(tab) == "hole 1, par 3: 8, +5"
}

test "a swing that's called off costs nothing" {
  tab = open_round()
  tab.key_down("space")
  tab.press("escape")
  tab.key_up("space")
  expect standing(tab) == "hole 1, par 3: 0, E"
  tab.press("space")
  tab.press_in("Swing", "enter")
  expect standing(tab) == "hole 1, par 3: 1, E"
}

test "an ace that's out at a reload is lost, and an ended hole stays ended" {
  set_time_limit(2m)
  tab = open_round()
  hit(tab, ace)
  wait(1s)
  tab.reload()
  wait(8s)
  expect standing(tab) == "hole 1, par 3: 1, E" and tab.count(css(".result")) == 0
  hit(tab, ace)
  expect result(tab)[..2] == ["Birdie", "You scored 2, from 2 swings and 0 putts."]
  expect standing(tab) == "hole 1, par 3: 2, −1"
  tab.reload()
  expect standing(tab) == "hole 2, par 3: 0, −1"
}

test "a used free pebble and a paid caddie stand, and the round waits through a reload" {
  set_time_limit(2m)
  tab = open_round()
  tab.press("p")
  tab.press("c")
  practice(tab, 1)
  tab.press("p")
  tab.press("space")
  tab.reload()
  expect standing(tab) == "practice" and prices(tab) == []
  tab.click("Resume round")
  expect standing(tab) == "hole 1, par 3: 2, E" and prices(tab) == ["+1 stroke"]
  expect tab.has_text(css(".hole"), "Drag the gold ring")
  tab.press("c")
  tab.press("p")
  expect standing(tab) == "hole 1, par 3: 3, E"
}

fn ramp(tab: BrowserTab) -> Text { tab.texts(css(".gauge dd"))[0] }

test "a round resumes on a fresh pond, even from practice on the same hole" {
  set_time_limit(2m)
  tab = open_round()
  practice(tab, 1)
  set_launch(tab, safe_shot)
  tab.click("Throw pebble")
  wait(2400ms)
  expect ramp(tab) == "−2.8°"
  tab.click("Resume round")
  expect ramp(tab) == "0.0°"
  expect standing(tab) == "hole 1, par 3: 0, E" and prices(tab) == ["+2 strokes"]
}

test "the sliders keep a launch that the caddie set in practice, and the round isn't charged" {
  set_time_limit(2m)
  tab = open_round()
  practice(tab, 1)
  tab.click("Caddie")
  tab.click("Resume round")
  expect settings(tab) == ["5.0° left", "3.0°", "14.5 m/s", "4,000 rpm"]
  tab.click("Swing")
  expect result(tab)[..2] == ["Par", "You scored 3, from 1 swing and 2 putts."]
}

// Presses these in a new round, ending with the hole picked up. This returns the picture where a
// pebble would be in the air, and then where its rings would be two seconds in.
fn picture_after(steps: [Str]) -> (List<TestColor>, List<TestColor>) {
  tab = open_game(browser: steps.join(" "))
  tab.click("Play a round")
  for step in steps {
    if step == "Pick up" { tab.click(pick_up_button) } else { tab.press(step) }
  }

  // This is where a pebble is after 0.2 of its 0.7 seconds.
  air = colors_at(tab, 1, [Point { x: 2.286, y: -0.143, z: 1.418 }])
  wait(1600ms)
  rings = colors_at(tab, 1, List.filled_by(8, i => Point { x: 7.5 - F64(i) * 0.25, y: -2.0 }))
  expect standing(tab) == "hole 1, par 3: 8, +5"
  tab.close()
  (air, rings)
}

test "no pebble flies once the hole has been picked up" {
  set_time_limit(2m)
  calm = picture_after(["Pick up"])
  expect picture_after(["Pick up", "p"]) == calm
  thrown = picture_after(["p", "Pick up"])
  expect thrown.0 != calm.0 and thrown.1 != calm.1
}

test "a hole whose last ball is lost is picked up" {
  set_time_limit(2m)
  tab = open_round()
  for _ in 0..7 {
    tab.press("space")
    tab.reload()
  }

  hit(tab, ace)
  if each(true, false) {
    tab.reload()
  } else {
    practice(tab, 1)
    tab.click("Resume round")
  }

  expect standing(tab) == "hole 2, par 3: 0, +5"
}

test "two tabs' strokes add up, and the first to end a hole sets its score" {
  set_time_limit(3m)
  first = open_round()
  second = open_game()
  first.press("p")
  second.press("p")
  hit(first, ace)
  hit(second, sinker)
  expect standing(first) == "hole 1, par 3: 3, E" and standing(second) == standing(first)

  // The ace waits in the air while its tab shows the help.
  first.click("How to play")
  expect result(second)[0].starts_with("Sank")
  second.click(pick_up_button)
  first.click("Close")
  wait(10s)
  for tab in [first, second] {
    tab.press("space")
    expect result(tab)[0] == "Picked up" and standing(tab) == "hole 1, par 3: 8, +5"
  }

  second.click("Next hole")
  second.click(pick_up_button)
  first.click("Next hole")
  expect standing(first) == "hole 3, par 4: 0, +10"
}

test "a reload returns each tab to what it was playing" {
  set_time_limit(2m)
  first = open_round()
  second = open_game()
  practice(second, 2)
  first.reload()
  second.reload()
  expect standing(first) == "hole 1, par 3: 0, E" and standing(second) == "practice"
}

test "trying a shot again gives back no stroke and no free pebble, and can't reopen a hole" {
  set_time_limit(2m)
  tab = open_round()
  expect miss(tab, sinker) == "Sank after 4 skips"
  for _ in 0..2 {
    tab.press("p")
    wait(800ms)
  }

  saved = tab.stored(:local, "rounds")
  tab.click("Try again")
  expect tab.is_visible("Strokes still count.") and tab.stored(:local, "rounds") == saved
  expect standing(tab) == "hole 1, par 3: 2, E" and prices(tab) == ["+2 strokes", "+1 stroke"]

  hit(tab, ace)
  expect result(tab)[..2] == ["Par", "You scored 3, from 2 swings, 1 for pebbles and 0 putts."]
  before = (result(tab), skip_count(tab), tab.stored(:local, "rounds"))
  tab.press("t")
  expect (result(tab), skip_count(tab), tab.stored(:local, "rounds")) == before
  expect tab.is_visible("Replay") and not tab.is_visible("Try again")
}

test "the water stops waiting when either tab ends the hole" {
  set_time_limit(2m)
  first = open_round()
  second = open_game()
  first.press("p")
  expect miss(first, sinker).starts_with("Sank")
  first.press("t")
  expect first.is_visible("Let it run") and standing(second) == "hole 1, par 3: 1, E"
  (if each(true, false) { first } else { second }).click(pick_up_button)
  expect result(first)[0] == "Picked up" and not first.is_visible("Let it run")

  // A new round leaves the first tab's pond as practice, where the pebble is seen to have landed.
  wait(1s)
  second.click("Holes")
  second.click("Play a round")
  second.click("Discard it")
  expect standing(first) == "practice" and first.is_enabled("Throw pebble")
}

test "strokes still count when the browser can't save them" {
  set_time_limit(2m)
  tab = open_round()
  tab.set_storage_full(true)
  tab.press("c")
  tab.press("space")
  expect standing(tab) == "hole 1, par 3: 3, E"
}

// Tabs to a button, and presses it.
fn enter(tab: BrowserTab, button: Str) {
  for _ in 0..30 {
    if not tab.is_focused(button) { tab.press("tab") }
  }

  expect tab.is_focused(button)
  tab.press("enter")
}

test "a round can be played by keyboard, and the help explains it" {
  set_time_limit(2m)
  tab = open_game()
  enter(tab, "Play a round")
  tab.press("c")
  tab.press("space")
  expect result(tab)[..2]
    == ["Double bogey", "You scored 5, from 1 swing, 2 for the caddie and 2 putts."]
  enter(tab, "Next hole")
  enter(tab, pick_up_button)
  expect standing(tab) == "hole 2, par 3: 8, +7"
  tab.press("?")
  expect tab.has_text(css("dialog"), "Each ball comes with one free pebble")
  tab.press("escape")
  enter(tab, "Holes")
  enter(tab, "Play a round")
  enter(tab, "Discard it")
  tab.press("space")
  expect standing(tab) == "hole 1, par 3: 1, E"
}

test "nothing that's pressed at random breaks a round" {
  set_time_limit(3m)
  open_round().run_random_steps(40)
}
