// Runs the view so that a signal ends it even if the terminal has stopped taking output.
import screen_io { ScreenIo }
import system
import terminal
import extra/term_ui as ui
import ./app { App }
import ./view

pub fn run(edit app: App, screen: terminal.Screen) -> ui.Ending {
  // With Alt, an Esc that arrives together with the next key would be read as that, and not cancel.
  options = ui.Options { uses_mouse: false, uses_alt: false }
  with Unsent = Backlog {}, ScreenIo = screen.io(), ScreenIo = Interruptible { screen } {
    ending = ui.run(edit app, options, (edit draft, edit provider) => with ui.View = edit provider {
      view.show(edit draft)
    })

    _ = flush()
    ending
  }
}

// The terminal's own provider waits for what it writes even after a signal, which would use up the
// time for saving the draft.
type Interruptible { screen: terminal.Screen }

Interruptible is ScreenIo {
  forward size, palette, is_full_screen, hold, release, read

  // This operation may block but not wait, and a signal only interrupts a wait.
  fn write(self, text: Str) { Unsent.add(text) }

  fn draw(self, text: Str) -> ScreenIo.draw {
    Unsent.add(text)
    if flush() { :done } else { :canceled }
  }

  // This takes the screen again at a SIGCONT, which often comes along with a SIGTERM or a SIGHUP.
  fn wait_for_resize(self) -> ScreenIo.wait_for_resize {
    with Stdout = Deferred {} {
      if @screen.wait_for_resize() { :resized } else { :canceled }
    }
  }

  fn suspend(self) -> ScreenIo.suspend {
    if flush() { ScreenIo.suspend() } else { :canceled }
  }
}

type Deferred {}

Deferred is Stdout {
  forward write_unbuffered

  fn write(self, data: [u8]) { Unsent.add(data) }
  fn flush(self) -> Stdout.flush { :done }
}

shared port Unsent = Backlog { add, remove_all }

type Backlog { output: List<u8> = [] }

fn Backlog.add(edit self, data: [u8]) { @output.extend(data) }
fn Backlog.remove_all(edit self) -> List<u8> { replace(edit @output, []) }

// After a signal the rest is dropped. It isn't missed, since `full_screen` puts the terminal back.
fn flush() -> Bool {
  match Stdout.write_unbuffered(Unsent.remove_all(), more_ms: 0) {
    :done => true
    :torn(_) | :canceled | :timed_out | :failed(_) | :malformed => false
  }
}
