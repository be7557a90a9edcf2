// The keyboard's shortcuts.
import widgets/shortcuts
import ./layout
import ./reading

pub table Shortcut | label: Str      | keys: Str {
  zoom_in          | "Zoom in"       | "plus"
  zoom_out         | "Zoom out"      | "-"
  line_down        | "Next line"     | "down"
  line_up          | "Previous line" | "up"
  page_down        | "Next page"     | "pagedown"
  page_up          | "Previous page" | "pageup"
}

pub const commands =
  Shortcut.all.map(it => shortcuts.Command { id: it, label: it.label, keys: it.keys })

// On most keyboards a plus needs Shift, and people press its key either way.
pub const heard = commands + [
  shortcuts.Command { id: Shortcut.zoom_in, label: "", keys: "shift+plus" },
  shortcuts.Command { id: Shortcut.zoom_in, label: "", keys: "=" },
]

pub fn run(shortcut: Shortcut) {
  // A page leaves out the heading, and keeps one line in sight.
  page = max(layout.lines_in_sight - 2.0, 1.0)
  match shortcut {
    :zoom_in => reading.zoom_in()
    :zoom_out => reading.zoom_out()
    :line_down => reading.scroll_by_lines(1.0)
    :line_up => reading.scroll_by_lines(-1.0)
    :page_down => reading.scroll_by_lines(page)
    :page_up => reading.scroll_by_lines(-page)
  }
}
