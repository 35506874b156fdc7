import test_tabs { BrowserTab, css, role, wait }
import ./launch { Launch }
import ./launches { ace }
import ./playing {
  choose_hole, column, hit, open_game, open_round, pick_up_button, result, skip_count, standing,
}

with test_tabs

test "a finished hole goes on the card, and a reload starts at the next" {
  set_time_limit(120s)
  tab = open_game()
  hit(tab, Launch { aim: -23, loft: 20, speed: 137, spin: 3000 })
  expect result(tab)[0] == "In the cup, with 5 skips!"
    and tab.is_visible(role(:img, "3 of 3 stars"))
  tab.click("Next hole")
  expect tab.is_visible("2. Pitter-Patter") and skip_count(tab) == "0 skips, 6 needed"

  tab.reload()
  expect tab.is_visible("2. Pitter-Patter")
  tab.click("Holes")
  expect tab.is_visible("3 of 27 stars. Choose any hole to play it.")
  expect column(tab, 2) == ["3", "6", "2", "3", "3", "2", "3", "4", "3"]
  expect column(tab, 3)[..2] == ["5", "–"] and tab.count(css("td .lit")) == 3
}

test "one and two stars go on the hole that was played, and a worse shot takes nothing away" {
  set_time_limit(120s)
  tab = open_game()
  tab.click("Holes")
  for (aim, speed, headline, earned, kept, most_skips) in [
    (75, 140, "On the green, with 6 skips!", 1, 1, "6"),
    (60, 135, "Inside the ring, with 7 skips!", 2, 2, "7"),
    (75, 140, "On the green, with 6 skips!", 1, 2, "7"),
  ] {
    tab.click("2. Pitter-Patter")
    hit(tab, Launch { aim, loft: 35, speed, spin: 2000 })
    expect result(tab)[0] == headline and tab.count(css(".result .lit")) == earned
    tab.click("Holes")
    expect column(tab, 3)[..3] == ["–", most_skips, "–"]
    expect tab.count(css("td .lit")) == kept and tab.count(css("tr:nth-child(2) .lit")) == kept
  }
}

test "too few skips leave the card empty, and offer no next hole" {
  tab = open_game()
  hit(tab, Launch { aim: -20, loft: 10, speed: 180, spin: 5000 })
  expect result(tab)[0] == "That doesn't count" and not tab.is_visible("Next hole")
  tab.click("Holes")
  expect tab.is_visible("0 of 27 stars. Choose any hole to play it.")
}

test "a ball waits while the card is open, and is given up if the hole is left" {
  set_time_limit(120s)
  tab = open_game()
  hit(tab, Launch { aim: -23, loft: 20, speed: 137, spin: 3000 })
  wait(1s)
  tab.click("Holes")
  wait(10s)
  expect skip_count(tab) == "1 skip, 3 needed"
  tab.click("4. The Spring")
  wait(6s)
  expect tab.count(css(".result")) == 0 and tab.is_disabled("No pebbles")
  tab.click("Holes")
  expect tab.is_visible("0 of 27 stars. Choose any hole to play it.")
}

// Saves a card on which the first holes have these stars.
fn store_card(tab: BrowserTab, stars: [Int]) {
  bests = List.filled_by(stars.size, i => "[{i + 1},\{\"stars\":{stars[i]},\"skips\":7}]")
  tab.store(:local, "card", "\{\"bests\":[{bests.join(",")}]}")
}

test "a damaged card is treated as empty" {
  tab = open_game()
  store_card(tab, [3])
  tab.reload()
  expect tab.is_visible("2. Pitter-Patter")
  store_card(tab, [9])
  tab.reload()
  expect tab.is_visible("1. Still Water")
}

test "the ninth hole can be chosen, and a full card says so" {
  tab = open_game()
  store_card(tab, [1, 2, 3, 1, 2, 3, 1, 2, 3])
  tab.click("Holes")
  expect tab.is_visible("You've crossed all nine!")
  expect tab.is_visible("18 of 27 stars. Choose any hole to play it.")
  tab.click("9. The Long Way Home")
  expect tab.texts(css(".hole h2")) == ["9. The Long Way Home"]
}

fn totals(tab: BrowserTab) -> List<Text> { tab.texts(css(".totals dd")) }
fn heading(tab: BrowserTab) -> Text { tab.texts(css("dialog h2")).join("") }
fn start_from_card(tab: BrowserTab) { tab.click(css("dialog button", text: "Play a round")) }

fn pick_up_from(tab: BrowserTab, first: Int) {
  for number in first..=9 {
    tab.click(pick_up_button)
    tab.click(if number < 9 { "Next hole" } else { "See your card" })
  }
}

fn ace_the_first(tab: BrowserTab) {
  hit(tab, ace)
  expect result(tab)[0] == "Hole in one" and standing(tab) == "hole 1, par 3: 1, −2"
  tab.click("Next hole")
}

test "the best round is the lowest that was finished, and is kept with its nine scores" {
  set_time_limit(5m)
  tab = open_round()
  pick_up_from(tab, 1)
  expect heading(tab) == "A new best round!" and totals(tab) == ["36", "81 (+45)", "81 (+45)"]

  start_from_card(tab)
  ace_the_first(tab)
  pick_up_from(tab, 2)
  expect heading(tab) == "A new best round!" and totals(tab) == ["36", "74 (+38)", "74 (+38)"]

  start_from_card(tab)
  pick_up_from(tab, 1)
  expect heading(tab) == "Round finished" and totals(tab) == ["36", "81 (+45)", "74 (+38)"]
  expect column(tab, 6) == ["8", "8", "9", "9", "9", "10", "8", "10", "10"]

  start_from_card(tab)
  ace_the_first(tab)
  tab.click("Holes")
  start_from_card(tab)
  tab.click("Keep it")
  expect standing(tab) == "hole 2, par 3: 0, −2" and totals(tab) == ["36", "1 (−2)", "74 (+38)"]
  start_from_card(tab)
  tab.click("Discard it")
  expect standing(tab) == "hole 1, par 3: 0, E" and tab.count(css("dialog")) == 0

  tab.reload()
  tab.click("Holes")
  expect totals(tab) == ["36", "0 (E)", "74 (+38)"] and tab.count(css("td .lit")) == 3
  expect column(tab, 7) == ["1", "8", "9", "9", "9", "10", "8", "10", "10"]
}

test "the card has each hole's par and score, and marks those under and over par" {
  set_time_limit(2m)
  tab = open_round()
  ace_the_first(tab)
  hit(tab, course.hole(2).tip.launch)
  expect result(tab)[0] == "Birdie"
  tab.click("Next hole")
  tab.click(pick_up_button)
  tab.click("Next hole")
  tab.press("space")
  tab.click("Holes")
  expect column(tab, 5) == ["3", "3", "4", "4", "4", "5", "3", "5", "5"]
  expect column(tab, 6)[..4] == ["1", "2", "9", "–"]
    and totals(tab) == ["36", "12 (+2)", "None yet"]
  expect tab.texts(css(".under")) == ["1", "2"] and tab.texts(css(".over")) == ["9"]
  expect tab.is_visible(role(:img, "2, under par")) and tab.is_visible(role(:img, "9, over par"))
  expect tab.is_visible("After 3 holes")
}

test "a reload after the ninth hole shows the card, and the next opens in practice" {
  set_time_limit(2m)
  tab = open_round(at_hole: 9)
  tab.click(pick_up_button)
  tab.reload()
  expect heading(tab) == "A new best round!" and totals(tab) == ["36", "81 (+45)", "81 (+45)"]
  tab.reload()
  expect standing(tab) == "practice" and tab.is_visible("Play a round")
}

test "a waiting round is resumed from the card, and Escape doesn't discard it" {
  set_time_limit(2m)
  tab = open_round()
  tab.press("space")
  choose_hole(tab, 5)
  tab.click("Holes")
  start_from_card(tab)
  tab.press("escape")
  tab.click(css("dialog button", text: "Resume round"))
  expect standing(tab) == "hole 1, par 3: 1, E"
}

test "a ball that's out in one tab finishes nothing in a round that another tab starts" {
  set_time_limit(2m)
  first = open_round()
  second = open_game()
  hit(first, ace)
  second.click("Holes")
  start_from_card(second)
  second.click("Discard it")
  expect result(first)[0].starts_with("In the cup") and standing(first) == "practice"
  expect standing(second) == "hole 1, par 3: 0, E"
}

test "a browser that has only stars opens in practice, with those stars and no best round" {
  tab = open_game()
  store_card(tab, [3, 1])
  tab.reload()
  expect standing(tab) == "practice" and tab.is_visible("3. The Log")
  tab.click("Holes")
  expect tab.count(css("td .lit")) == 4 and totals(tab) == ["36", "None yet"]
}

test "a full card needs no sideways scrolling" {
  set_time_limit(2m)
  tab = open_round()
  pick_up_from(tab, 1)
  for (width, height) in [(1280, 800), (390, 800), (780, 360), (375, 667), (360, 700), (320, 640)] {
    tab.resize(width, height)
    sheet = tab.bounding_box(css("dialog"))
    expect sheet.x + sheet.width <= F64(width) and not tab.overflows_horizontally(css("dialog"))
    expect not tab.overflows_horizontally(css("dialog div:has(> table)"))
    expect tab.bounding_boxes(css(".mark")).all(mark => mark.x + mark.width < sheet.x + sheet.width)
  }
}

test "a damaged round is treated as none, and costs no stars" {
  tab = open_round()
  store_card(tab, [3])
  damaged = each(
    `{"latest":{"id":1,"scores":[{"par":3}]}}`,
    (tab.stored(:local, "rounds") else "").replace(`"latest"`, `"best"`),
  )
  tab.store(:local, "rounds", damaged)
  tab.reload()
  tab.click("Holes")
  expect standing(tab) == "practice" and totals(tab) == ["36", "None yet"]
  expect tab.count(css("td .lit")) == 3
}
