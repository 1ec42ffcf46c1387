// Runs the view so that a signal ends it even if the terminal has stopped taking output.
//
// A signal only interrupts a call that waits, and std's screen has writes that block instead. On a
// hung terminal, those would use up the time for saving the draft. So they go through a queue:
//
//     term_ui's output    -> QueuedScreen -+
//                                          +-> OutputQueue -> send_queued -> the terminal
//     std's, at a SIGCONT -> QueuedStdout -+
//
// `send_queued` waits, so a signal can interrupt it. It's called at each draw, before a suspend and
// at the end.
import screen_io { ScreenIo }
import system
import terminal
import extra/term_ui as ui
import ./app { App }
import ./view

pub fn run(edit app: App, screen: terminal.Screen) -> ui.Ending {
  // With Alt, an Esc that arrives together with the next key would be read as that, and not cancel.
  options = ui.Options { uses_mouse: false, uses_alt: false }
  with OutputQueue = Queue {}, ScreenIo = screen.io(), ScreenIo = QueuedScreen { screen } {
    // At each event, the view edits a copy of the app, which term_ui keeps unless the view panics.
    ending = ui.run(edit app, options, (edit app_copy, edit provider) => {
      with ui.View = edit provider { view.show(edit app_copy) }
    })

    _ = send_queued()
    ending
  }
}

// It's a port because the tasks that draw and that wait for a resize both add to it.
shared port OutputQueue = Queue { add, remove_all }

type Queue { output: List<u8> = [] }

fn Queue.add(edit self, data: [u8]) { @output.extend(data) }
fn Queue.remove_all(edit self) -> List<u8> { replace(edit @output, []) }

// After a signal the rest is dropped. It isn't missed, since `full_screen` puts the terminal back.
fn send_queued() -> Bool {
  match Stdout.write_unbuffered(OutputQueue.remove_all(), more_ms: 0) {
    :done => true
    :torn(_) | :canceled | :timed_out | :failed(_) | :malformed => false
  }
}

// The operations that it forwards go to std's screen.
type QueuedScreen { screen: terminal.Screen }

QueuedScreen is ScreenIo {
  forward size, palette, is_full_screen, hold, release, read

  // This operation isn't allowed to wait, so the text goes out with the next one that is.
  fn write(self, text: Str) { OutputQueue.add(text) }

  fn draw(self, text: Str) -> ScreenIo.draw {
    OutputQueue.add(text)
    if send_queued() { :done } else { :canceled }
  }

  // At a SIGCONT, which often comes along with a SIGTERM or a SIGHUP, std takes the screen again.
  // It writes to Stdout for that, and not to ScreenIo, so those writes are queued too.
  fn wait_for_resize(self) -> ScreenIo.wait_for_resize {
    with Stdout = QueuedStdout {} {
      if @screen.wait_for_resize() { :resized } else { :canceled }
    }
  }

  fn suspend(self) -> ScreenIo.suspend {
    if send_queued() { ScreenIo.suspend() } else { :canceled }
  }
}

type QueuedStdout {}

QueuedStdout is Stdout {
  forward write_unbuffered

  fn write(self, data: [u8]) { OutputQueue.add(data) }
  fn flush(self) -> Stdout.flush { :done }
}
