// Steps that the page tests share.
import test_tabs { BrowserTab, becomes_true, css, open_blank_tab }

// A small window and few frames keep the tests quick. Neither changes what a shot does.
pub fn open_game(has_touch: Bool = false) -> BrowserTab {
  tab = open_blank_tab()
  if has_touch { tab.add_touch_screen() }
  tab.resize(720, 540)
  tab.visit("/")
  tab.set_frame_rate(5)
  tab
}

pub fn set_launch(tab: BrowserTab, aim: Int, loft: Int, speed: Int, spin: Int) {
  for (name, amount) in [("Aim", aim), ("Loft", loft), ("Speed", speed), ("Backspin", spin)] {
    tab.type(name, "{amount}")
  }
}

pub fn settings(tab: BrowserTab) -> List<Text> { tab.texts(css(".slider b")) }
pub fn skip_count(tab: BrowserTab) -> Text { tab.texts(css("#skip-count")).join("") }

// Waits for the ball to stop, and returns the headline and the sentence below it.
pub fn result(tab: BrowserTab) -> List<Text> {
  expect becomes_true(15s, () => tab.count(css(".result")) == 1)
  tab.texts(css(".result h3, .result p"))
}

pub fn degrees_in(text: Str) -> F64 {
  text.replace("°", "").replace("−", "-").to_float() else panic("that isn't an angle")
}
