// A screen's keys. The header and the notices are outside the screen's own element, so a handler
// there would miss the keys that are pressed in them.
import browser
import widgets/shortcuts { Command }

// Hears every key in the window, for as long as it's drawn. It shows nothing.
pub view Keys(on.press: KeyboardEvent) {
  task listen {
    // Without `capture`, a tooltip that's showing would keep Escape to itself.
    window.on_keydown(event => on.press(event), capture: true)
    await until false
  }
}

// The command that the key runs, if any. The browser then doesn't act on that key.
pub fn command_for<T: Copy>(event: KeyboardEvent, commands: [Command<T>]) -> T? {
  key = KeyEvent {
    key: event.key,
    code: event.code,
    shift: event.shift_key,
    ctrl: event.ctrl_key,
    alt: event.alt_key,
    meta: event.meta_key,
    repeat: event.repeat,
  }

  var listener = shortcuts.Listener()
  command = try listener.press(key, commands)
  event.prevent_default()
  command
}
