// Reads keys while the view doesn't. stopping.stet says what Ctrl-C does at each stage.
//
// On the screen, Ctrl-C is a key and not a signal, and the view reads no keys while it's busy. So
// for as long as the screen is open, `stopping.show_screen` puts three things in force. `Listener`
// reads the keys while `until_ctrl_c` runs, `Held` keeps them, and `Replay` gives them to the view
// when it reads again. Anywhere else, as in a test of the view, `NoKeyboard` is in force.
import screen_io { ScreenIo }
import tasks

const ctrl_c: u8 = 3
const max_read_bytes = 4096
const time_to_read = 20ms  // for keys that have been typed already

// Runs `work`, and cancels it if Ctrl-C is pressed.
pub fn until_ctrl_c<R>(work: fn() -> R) -> R {
  tasks.cancel_when(work, () => { _ = Keyboard.wait_for_ctrl_c() })
}

// For when the screen has closed. Drops what has been typed, and returns whether it had a Ctrl-C.
pub fn drop_keys_until_ctrl_c() -> Bool {
  tasks.limit_waits(time_to_read, () => {
    while Stdin.read(max_read_bytes) is :ok(keys) {
      if keys.has(ctrl_c) { return true }
    }

    false
  })
}

pub port Keyboard {
  wait_for_ctrl_c() within forever -> pressed
}

default Keyboard = NoKeyboard {}

type NoKeyboard {}

NoKeyboard is Keyboard {
  fn wait_for_ctrl_c(self) -> Keyboard.wait_for_ctrl_c {
    _ = tasks.sleep(forever)
    :canceled
  }
}

pub data Listener {}

pub Listener is Keyboard {
  fn wait_for_ctrl_c(self) -> Keyboard.wait_for_ctrl_c {
    // One that's still held counts too, since the view first acts on the keys that it has read.
    while not Held.has_ctrl_c() {
      match ScreenIo.read(max_read_bytes) {
        :bytes(keys) => Held.add(keys)
        :closed | :timed_out | :canceled | :malformed => return :canceled
      }
    }

    :pressed
  }
}

pub data Typed {
  bytes: List<u8> = [],             // what has been typed, and hasn't yet reached the view
  has_passed_ctrl_c: Bool = false,  // whether the view has been given a Ctrl-C
}

// Ctrl-C overtakes the keys that are waiting.
fn Typed.add(edit self, more: [u8]) {
  if more.has(ctrl_c) { @bytes = [ctrl_c] } else { @bytes.extend(more) }
}

fn Typed.has_ctrl_c(self) -> Bool { @bytes.has(ctrl_c) }

fn Typed.next(edit self, max_bytes: Size) -> List<u8> {
  rest = @bytes.split_off(min(max_bytes, @bytes.size))
  replace(edit @bytes, rest)
}

fn Typed.note_passed(edit self, keys: [u8]) {
  if keys.has(ctrl_c) { @has_passed_ctrl_c = true }
}

// When the view quits, it drops the other keys that it has read. This holds any Ctrl-C again.
fn Typed.recall_ctrl_c(edit self) {
  if @has_passed_ctrl_c { @add([ctrl_c]) }
}

pub shared port Held = Typed { add, has_ctrl_c, next, note_passed, recall_ctrl_c }

// Gives the view the keys that were held, ahead of any others.
pub data Replay {}

pub Replay is ScreenIo {
  fn read(self, max_bytes: Size) -> ScreenIo.read {
    held = Held.next(max_bytes)
    answer: ScreenIo.read = if held.is_empty() { ScreenIo.read(max_bytes) } else { :bytes(held) }
    match answer {
      :bytes(keys) => Held.note_passed(keys)
      :closed | :timed_out | :canceled | :malformed => {}
    }

    answer
  }

  forward size, palette, is_full_screen, hold, release, draw, write, wait_for_resize, suspend
}
