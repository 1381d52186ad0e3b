import test_tabs { BrowserTab, wait }
import ./playing { begin_playing, position }

fn is_muted(tab: BrowserTab) -> Bool { tab.attribute("Mute", "aria-pressed") == "true" }

test "P pauses and carries on while Shift is held to creep" with test_tabs {
  tab = begin_playing()
  tab.key_down("shift")
  tab.key_down("right")
  wait(300ms)
  tab.press("p")
  stopped_at = position(tab, ".porter")
  wait(1s)
  expect tab.is_visible("Paused") and position(tab, ".porter") == stopped_at
  tab.press("p")
  expect not tab.is_visible("Paused")
}

test "M turns the sound off and on while Shift is held" with test_tabs {
  tab = begin_playing()
  tab.key_down("shift")
  tab.press("m")
  expect is_muted(tab)
  tab.press("m")
  expect not is_muted(tab)
}

test "on a Russian keyboard, the keys in P's and M's places work" {
  expect try_key(KeyEvent { code: "KeyP", key: "з" }) == :pause
  expect try_key(KeyEvent { code: "KeyP", key: "З", shift: true }) == :pause
  expect try_key(KeyEvent { code: "KeyM", key: "ь" }) == :mute
}
