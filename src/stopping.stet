// What Ctrl-C and signals do at each stage of a run. A signal is SIGINT, SIGTERM, SIGHUP or
// SIGQUIT.
//
// 1. While the folders are read and compared, nothing is caught, and either one ends the program.
// 2. On the screen (`show_screen`), Ctrl-C is a key that ends the review. A signal ends it too.
// 3. While files are written or output is cleared, the screen is still open, and the view is busy.
//    `keyboard.until_ctrl_c` listens in its place. Either one lets the file that's under way
//    finish, and then ends the review.
// 4. While the snapshots are read again (`finish_despite_signals`), Ctrl-C is still a key, and is
//    only noted, as SIGINT is. The other signals wait for the reading.
// 5. While the list and the count are printed, Ctrl-C and SIGINT are still only noted, and any
//    other signal ends the program. But if the list doesn't go to the terminal, Ctrl-C is SIGINT
//    again from its first line (`CtrlC.before_list`), and so reaches a pipe's reader too.
// 6. At the exit (`catch_ctrl_c`), a signal that ended the review or waited for the reading takes
//    effect. Otherwise the code is 130 if Ctrl-C or SIGINT came at any stage from 2 to 5.
//
// If no files differ, there is no screen, and Ctrl-C is SIGINT throughout.
import io
import screen_io { ScreenIo }
import sockets
import tasks
import terminal
import unix { InputMode }
import extra/term_ui as ui
import ./app { App }
import ./keyboard { Held, Keyboard, Listener, Replay, Typed }
import ./view
import ./writing

// How long a signal waits, in stages 2 to 4, before it ends the program regardless.
const time_to_stop = 5s

// What's known of Ctrl-C, from stage 2 on.
pub type CtrlC {
  usual_mode: InputMode? = none,  // the terminal's, for as long as Ctrl-C is kept a key
  has_ended_review: Bool = false,
  was_pressed_later: Bool = false,
}

// Runs stages 2 to 5, and keeps Ctrl-C and SIGINT from ending the program meanwhile. Returns the
// exit code.
pub fn catch_ctrl_c<E>(stages: fn(edit CtrlC) -> u8 fails E) -> u8 {
  sockets.receive_signals([:int], signals => {
    var ctrl_c = CtrlC {}
    code = stages(edit ctrl_c)
    ctrl_c.make_signal()
    has_come =
      ctrl_c.has_ended_review or ctrl_c.was_pressed_later or signals.next(wait: 0s) is not none
    if has_come { 130 } else { code }  // as a shell reports Ctrl-C
  })
}

// Runs the review on the terminal, even if the list is redirected. If it ends with q, and
// `clears_output` is set, it then removes approved output.
pub fn show_screen(edit app: App, clears_output: Bool, edit ctrl_c: CtrlC) {
  claim identical(app.review.comparison, (old app).review.comparison)
  claim before io.Folder.open_to_edit(path) { clears_output or path == (old app).expected_folder }
  claim before writing.write_file(reviewed, _, _, _, _) {
    identical(reviewed.comparison, (old app).review.comparison)
  }

  ctrl_c.keep_as_key()  // The screen goes back to this mode as it closes, so there's no gap.
  (ending, received) = terminal.take_over_output(() => {
    terminal.full_screen(time_to_stop, screen => with ScreenIo = screen.io() {
      with Held = Typed {} {
        with Keyboard = Listener {}, ScreenIo = Replay {} {
          review_and_clear(edit app, clears_output)
        }
      }
    })
  })

  ctrl_c.has_ended_review = ending is :interrupted
  if received is some(signal) { Signals.exit_with_signal(signal) }  // once main has returned
}

// Returns how the review ended. Ctrl-C counts even if it comes with q, or during the clearing.
fn review_and_clear(edit app: App, clears_output: Bool) -> ui.Ending {
  // Esc and then a quick key are two keys. The state isn't rolled back after a panic, since it has
  // to go on matching the files.
  ending = ui.run_without_undo(
    ui.Options { uses_alt: false },
    (edit provider) => with ui.View = edit provider { view.show(edit app) },
  )
  if ending is not :quit { return ending }

  // The screen is still open, so that Ctrl-C and signals stop the clearing as they do a write.
  Held.recall_ctrl_c()
  if clears_output { app.remove_approved_output() }
  if Held.has_ctrl_c() { :interrupted } else { :quit }
}

// Runs `work` to its end, unless a signal has waited too long for it.
pub fn finish_despite_signals<R>(work: fn() -> R) -> R {
  (result, received) =
    sockets.until_signal([:term, :hup, :quit], time_to_stop, () => tasks.uncanceled(forever, work))
  if received is some(signal) { Signals.exit_with_signal(signal) }  // once main has returned
  result
}

// A pipe's reader may use the terminal, and so needs it back before the list begins.
pub fn CtrlC.before_list(edit self) {
  if not Terminal.is_terminal(:output) { @make_signal() }
}

// As a signal, Ctrl-C would kill the reader of a pipe, and make the terminal drop what it hasn't
// yet shown. It's a key in any mode but the usual one.
fn CtrlC.keep_as_key(edit self) {
  if Terminal.set_input_mode(:no_echo) is :done(usual) { @usual_mode = usual }
}

// Gives the terminal its usual mode back, once it has looked through what was typed. Nothing may
// print meanwhile, since the mode that reads single keys would garble its lines.
fn CtrlC.make_signal(edit self) {
  usual = @usual_mode.take() else return
  _ = Terminal.set_input_mode(:raw)
  @was_pressed_later = keyboard.drop_keys_until_ctrl_c()
  _ = Terminal.set_input_mode(usual)
}
