// A screen's keys. The header and the notices are outside the screen's own element, so a handler
// there would miss the keys that are pressed in them.
import browser
import widgets/shortcuts { Command }

// Hears every key in the window, for as long as it's drawn. It shows nothing. A handler that acts
// on a key has to prevent its default.
pub view Keys(on.press: KeyboardEvent) {
  // Stet sends a key round a second time when the focus has been lost, so one that has been acted
  // on is left alone.
  fn hear(event: KeyboardEvent) {
    if not event.default_prevented { on.press(event) }
  }

  task listen {
    // Without `capture`, a tooltip that's showing would keep Escape to itself.
    window.on_keydown(event => hear(event), capture: true)
    await until false
  }
}

// The command that the key runs, if any. The browser then doesn't act on that key.
pub fn command_for<T: Copy>(event: KeyboardEvent, commands: [Command<T>]) -> T? {
  key = KeyEvent {
    key: event.key,
    code: event.code,
    shift: event.shift_key,
    ctrl: event.ctrl_key,
    alt: event.alt_key,
    meta: event.meta_key,
    repeat: event.repeat,
  }

  var listener = shortcuts.Listener()
  command = try listener.press(key, commands)
  event.prevent_default()
  command
}
