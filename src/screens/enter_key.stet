// Enter arrives as CR, as a line feed, which is Ctrl-J, or as one after the other.
import extra/term_ui as ui
import extra/tui

// Use this in place of `ui.is_pressed(:enter)`, which only knows CR.
pub fn is_pressed(help: Str = "") -> Bool {
  ui.is_pressed(:enter, help: help) or ui.is_pressed(:char('j'), mods: :ctrl)
}

// Returns whether this is the line feed of a CR LF, which no handler should get. Pass it every key.
pub fn is_second_half(event: tui.Event, edit follows_cr: Bool) -> Bool {
  replace(edit follows_cr, event is :key(:enter, :plain)) and event is :key(:char('j'), :ctrl)
}
