import test_tabs { BrowserTab, wait }
import ./helpers/drafting { open_desk, rehearse }
import ./helpers/playing { begin_playing }
import ./helpers/reading { position }

fn is_muted(tab: BrowserTab) -> Bool { tab.attribute("Mute", "aria-pressed") == "true" }

test "P pauses and carries on while Shift is held to creep" with test_tabs {
  tab = begin_playing()
  tab.key_down("shift")
  tab.key_down("right")
  wait(300ms)
  tab.press("p")
  stopped_at = position(tab, ".porter")
  wait(1s)
  expect tab.is_visible("Paused") and position(tab, ".porter") == stopped_at
  tab.press("p")
  expect not tab.is_visible("Paused")
}

test "M turns the sound off and on while Shift is held" with test_tabs {
  tab = begin_playing()
  tab.key_down("shift")
  tab.press("m")
  expect is_muted(tab)
  tab.press("m")
  expect not is_muted(tab)
}

test "on a Russian keyboard, the keys in P's and M's places work" {
  expect try_key(KeyEvent { code: "KeyP", key: "з" }) == :pause
  expect try_key(KeyEvent { code: "KeyP", key: "З", shift: true }) == :pause
  expect try_key(KeyEvent { code: "KeyM", key: "ь" }) == :mute
}

// A key of a real keyboard: its place, and what it types and does, alone and with Shift.
data Key { code: Text, alone: (Text, Action?), shifted: (Text, Action?) }

fn key(code: Str, alone: Str, shifted: Str, action: Action?) -> Key {
  Key {
    code,
    alone: (alone, action),
    shifted: (shifted, if shifted == "?" { :help } else { action }),
  }
}

const real_keys: List<Key> = [
  // English, and then with Caps Lock.
  key("KeyP", "p", "P", :pause),
  key("KeyM", "m", "M", :mute),
  key("Slash", "/", "?", none),
  key("KeyP", "P", "p", :pause),
  key("KeyM", "M", "m", :mute),
  // French
  key("KeyM", ",", "?", none),
  key("Semicolon", "m", "M", :mute),
  // Dvorak and Colemak
  key("KeyR", "p", "P", :pause),
  key("KeyP", "l", "L", none),
  key("KeyP", ";", ":", none),
  // Russian, whose letters that look like P and M are elsewhere.
  key("KeyP", "з", "З", :pause),
  key("KeyM", "ь", "Ь", :mute),
  key("KeyH", "р", "Р", none),
  key("KeyV", "м", "М", none),
  key("Digit7", "7", "?", none),
  // Greek, Hebrew and Thai
  key("KeyP", "π", "Π", :pause),
  key("KeyM", "μ", "Μ", :mute),
  key("KeyP", "פ", "P", :pause),
  key("KeyM", "ท", "?", :mute),
  // AltGr makes the micro sign there on a German keyboard, and º on a Spanish one.
  key("KeyM", "µ", "º", none),
  key("KeyP", "Dead", "Unidentified", none),
  key("KeyP", "", "", none),
]

test "on any keyboard, a key does what it types, or else what its non-Latin letter's place says" {
  (pressed, shift) = (real_keys[each(0..real_keys.size)], each(false, true))
  (typed, action) = if shift { pressed.shifted } else { pressed.alone }
  event = KeyEvent { code: pressed.code, key: typed, shift }
  expect try_key(event) == action

  for barred in [
    KeyEvent { ..event, ctrl: true },
    KeyEvent { ..event, alt: true },
    KeyEvent { ..event, meta: true },
    KeyEvent { ..event, ctrl: true, alt: true },
    KeyEvent { ..event, repeat: true },
    KeyEvent { ..event, in_text_field: true },
  ] {
    expect try_key(barred) is none
  }
}

test "every letter of other alphabets works in P's and M's places, and no other Latin letter does" {
  (first, last, is_latin) = each(
    ('А', 'я', false),
    ('α', 'ω', false),
    ('Ա', 'Ֆ', false),
    ('א', 'ת', false),
    ('ء', 'غ', false),
    ('क', 'ह', false),
    ('ก', 'ฮ', false),
    ('ა', 'ჰ', false),
    ('ㄱ', 'ㅣ', false),
    ('ぁ', 'ん', false),
    ('a', 'l', true),
    ('À', 'ʯ', true),
    ('Ḁ', 'ỿ', true),
  )
  for number in u32(first)..=u32(last) {
    letter = Char.of(number) else panic("{number} isn't a character")
    for shift in [false, true] {
      actions =
        ["KeyP", "KeyM", "KeyO"].map(code => try_key(KeyEvent { code, key: "{letter}", shift }))
      expected: List<Action?> = if is_latin { [none, none, none] } else { [:pause, :mute, none] }
      expect (letter, actions) == (letter, expected)
    }
  }
}

test "Ctrl and P don't pause, and M doesn't mute from the desk's fields" with test_tabs {
  (field, pressed) =
    (each("Do not disturb", "Ask about a room", "Rooms to watch"), each("m", "shift+m"))
  tab = open_desk()
  tab.press_in(field, pressed)
  tab.type("Do not disturb", "")
  rehearse(tab)
  tab.press("ctrl+p")
  expect not is_muted(tab) and not tab.is_visible("Paused")
}
