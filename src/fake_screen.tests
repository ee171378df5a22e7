// Runs the view with no terminal. Saving and writing the sheet do nothing here.
import extra/term_ui as ui
import extra/tui { Frame }
import ./app { App }
import ./view

pub data Screen { state: App, session: ui.Session }

pub fn Screen.new(take state: App, size: (Int, Int) = (80, 24)) -> Screen {
  Screen { state, session: ui.Session.new(size) }
}

// Returns the next frame. After an o, that only says that it's searching.
pub fn Screen.press(edit self, keys: Str) -> Frame {
  @session.send_keys(keys)
  edit state = @state
  @session.render((edit provider) => with ui.View = edit provider {
    view.show(edit state, (edit _asker, _) => {})
  })
}

// Returns the frame after any search has ended.
pub fn Screen.press_and_wait(edit self, keys: Str) -> Frame {
  _ = @press(keys)
  @session.advance(1ms)
  @press("")
}
