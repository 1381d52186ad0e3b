// The keyboard's shortcuts. The keys that steer are held down, and are in controls.stet.
import unicode
import widgets/shortcuts { Command }
import ./session
import ./sound

pub type Action = pause | mute | help

pub const in_game: List<Command<Action>> = [
  Command { id: :pause, label: "Pause, or carry on", keys: "p" },
  Command { id: :mute, label: "Turn the sound off or on", keys: "m" },
  Command { id: :help, label: "How to play", keys: "?" },
]

pub fn press_key(event: KeyEvent) {
  match try_key(event) {
    some(:pause) => session.toggle_pause()
    some(:mute) => sound.toggle()
    some(:help) => session.open_help()
    none => {}
  }
}

// A key that's held down would otherwise flip its setting over and over.
fn try_key(event: KeyEvent) -> Action? {
  if event.repeat { return none }

  // No shortcut is a sequence of keys, so the listener has nothing to remember.
  var listener = shortcuts.Listener()

  // Shift is for creeping, and may be down for any of them.
  listener.press(KeyEvent { ..event, key: latin_key(event), shift: false }, in_game)
}

// A keyboard for another alphabet has no P or M, so there a letter goes by its place, as in "KeyP".
fn latin_key(event: KeyEvent) -> Str {
  if not event.key.chars.any(is_non_latin_letter) { return event.key }
  event.code.strip_prefix("Key") else event.key
}

// A letter whose script is `common`, such as the micro sign, belongs to no alphabet.
fn is_non_latin_letter(c: Char) -> Bool {
  unicode.is_letter(c) and unicode.script(c) is not :latin | :common
}
