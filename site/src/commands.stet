// The keyboard's shortcuts. The keys that steer are held down, and are in controls.stet.
import widgets/shortcuts { Command }
import ./session
import ./sound

pub type Action = pause | mute | help

pub const in_game: List<Command<Action>> = [
  Command { id: :pause, label: "Pause, or carry on", keys: "p" },
  Command { id: :mute, label: "Turn the sound off or on", keys: "m" },
  Command { id: :help, label: "How to play", keys: "?" },
]

pub fn press_key(event: KeyEvent) {
  match try_key(event) {
    some(:pause) => session.toggle_pause()
    some(:mute) => sound.toggle()
    some(:help) => session.open_help()
    none => {}
  }
}

// A key that's held down would otherwise flip its setting over and over.
fn try_key(event: KeyEvent) -> Action? {
  if event.repeat { return none }

  // No shortcut is a sequence of keys, so the listener has nothing to remember.
  var listener = shortcuts.Listener()
  listener.press(event, in_game)
}
