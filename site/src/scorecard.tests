import test_tabs { BrowserTab, css, role, wait }
import ./playing { open_game, result, set_launch, skip_count }

with test_tabs

fn column(tab: BrowserTab, number: Int) -> List<Text> {
  tab.texts(css("tbody tr > :nth-child({number})"))
}

test "a finished hole goes on the card, and a reload starts at the next" {
  set_time_limit(120s)
  tab = open_game()
  set_launch(tab, -23, 20, 137, 3000)
  tab.click("Swing")
  expect result(tab)[0] == "In the cup, with 5 skips!"
    and tab.is_visible(role(:img, "3 of 3 stars"))
  tab.click("Next hole")
  expect tab.is_visible("2. Pitter-Patter") and skip_count(tab) == "0 skips, 6 needed"

  tab.reload()
  expect tab.is_visible("2. Pitter-Patter")
  tab.click("Holes")
  expect tab.is_visible("3 of 27 stars. Choose any hole to play it.")
  expect column(tab, 2) == ["3", "6", "2", "3", "3", "2", "3", "4", "3"]
  expect column(tab, 3)[..2] == ["5", "–"] and tab.count(css("td .lit")) == 3
}

test "one and two stars go on the hole that was played, and a worse shot takes nothing away" {
  set_time_limit(120s)
  tab = open_game()
  tab.click("Holes")
  for (aim, speed, headline, earned, kept, most_skips) in [
    (75, 140, "On the green, with 6 skips!", 1, 1, "6"),
    (60, 135, "Inside the ring, with 7 skips!", 2, 2, "7"),
    (75, 140, "On the green, with 6 skips!", 1, 2, "7"),
  ] {
    tab.click("2. Pitter-Patter")
    set_launch(tab, aim, 35, speed, 2000)
    tab.click("Swing")
    expect result(tab)[0] == headline and tab.count(css(".result .lit")) == earned
    tab.click("Holes")
    expect column(tab, 3)[..3] == ["–", most_skips, "–"]
    expect tab.count(css("td .lit")) == kept and tab.count(css("tr:nth-child(2) .lit")) == kept
  }
}

test "too few skips leave the card empty, and offer no next hole" {
  tab = open_game()
  set_launch(tab, -20, 10, 180, 5000)
  tab.click("Swing")
  expect result(tab)[0] == "That doesn't count" and not tab.is_visible("Next hole")
  tab.click("Holes")
  expect tab.is_visible("0 of 27 stars. Choose any hole to play it.")
}

test "a ball waits while the card is open, and is given up if the hole is left" {
  set_time_limit(120s)
  tab = open_game()
  set_launch(tab, -23, 20, 137, 3000)
  tab.click("Swing")
  wait(1s)
  tab.click("Holes")
  wait(10s)
  expect skip_count(tab) == "1 skip, 3 needed"
  tab.click("4. The Spring")
  wait(6s)
  expect tab.count(css(".result")) == 0 and tab.is_disabled("No pebbles")
  tab.click("Holes")
  expect tab.is_visible("0 of 27 stars. Choose any hole to play it.")
}

// Saves a card on which the first holes have these stars.
fn store_card(tab: BrowserTab, stars: [Int]) {
  bests = List.filled_by(stars.size, i => "[{i + 1},\{\"stars\":{stars[i]},\"skips\":7}]")
  tab.store(:local, "card", "\{\"bests\":[{bests.join(",")}]}")
}

test "a damaged card is treated as empty" {
  tab = open_game()
  store_card(tab, [3])
  tab.reload()
  expect tab.is_visible("2. Pitter-Patter")
  store_card(tab, [9])
  tab.reload()
  expect tab.is_visible("1. Still Water")
}

test "the ninth hole can be chosen, and a full card says so" {
  tab = open_game()
  store_card(tab, [1, 2, 3, 1, 2, 3, 1, 2, 3])
  tab.click("Holes")
  expect tab.is_visible("You've crossed all nine!")
  expect tab.is_visible("18 of 27 stars. Choose any hole to play it.")
  tab.click("9. The Long Way Home")
  expect tab.texts(css(".hole h2")) == ["9. The Long Way Home"]
}
