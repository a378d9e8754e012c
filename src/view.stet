// What the screen shows, and what each key does.
import extra/term_ui as ui
import extra/tui { Run, Style }
import ./app { App }
import ./groups { Group }
import ./review { Tally }
import ./wording

const muted = Style { dim: true }
const good = Style { color: :green }
const bad = Style { color: :red }
const unusual = Style { color: :yellow, bold: true }

// This runs again after every key, so the state changes only inside a handler.
pub fn show(edit app: App) {
  ui.intercept_keys(_ => {
    app.notice = none
    false
  })

  header(app)
  ui.with_size((columns, _) => groups_screen(edit app, columns))
  if app.notice is some(notice) {
    ui.text(notice.text, style: if notice.is_warning { unusual } else { good })
  }

  if ui.is_pressed(:char('a'), help: "accept") { app.decide(:accepted) }
  if ui.is_pressed(:char('r'), help: "reject") { app.decide(:rejected) }
  if ui.is_pressed(:char('c'), help: "clear") { app.decide(:undecided) }
  if ui.is_pressed(:char('u'), help: "undo") { app.undo() }
  if ui.is_pressed(:char('w'), help: "write") { app.write() }
  if ui.is_pressed(:char('q'), help: "quit") {
    if app.review.total().unwritten > 0 { app.is_asking_to_quit = true } else { ui.quit() }
  }

  ui.key_help()
  if app.is_asking_to_quit { quit_dialog(edit app) }
}

fn header(app: App) {
  total = app.review.total()
  var runs: List<Run> = [
    Run {
      text: " {app.review.comparison.files.size.with_noun("file")}:",
      style: Style { bold: true },
    },
    Run { text: "  {total.accepted.with_commas()} accepted", style: good },
    Run { text: "  {total.rejected.with_commas()} rejected", style: bad },
    Run { text: "  {total.undecided.with_commas()} undecided" },
  ]
  if total.unwritten > 0 {
    runs.push(Run { text: "  {total.unwritten.with_commas()} to write", style: unusual })
  }

  if app.skipped_count > 0 {
    runs.push(Run { text: "  {app.skipped_count.with_commas()} not compared", style: unusual })
  }

  ui.styled_text(runs)
}

// A list whose keys work wherever they're pressed, with j and k beside the arrows.
fn picker(name: Str, count: Size, selected: Size, item: fn(Size)) -> Size {
  var position = ui.list(name, count, selected, i => item(i))
  if ui.is_pressed(:char('j')) and position + 1 < count { position += 1 }
  if ui.is_pressed(:char('k')) and position > 0 { position -= 1 }
  position
}

fn groups_screen(edit app: App, columns: Size) {
  groups = app.review.comparison.groups[..]
  var selected = app.group_at
  ui.panel("Group {selected + 1} of {groups.size.with_commas()}", () => {
    selected = picker("groups", groups.size, selected, i => group_row(app, groups[i], columns))
  })

  app.group_at = selected
}

fn group_row(app: App, group: Group, columns: Size) {
  comparison = app.review.comparison
  count_width = comparison.groups[0].members.size.with_commas().size
  change = comparison.change(group.members[0])
  ui.row(gap: 1, () => {
    verdict_label(app.review.tally(group))
    ui.label("{group.members.size.with_commas().pad_start(count_width)}×", style: Style {
      bold: true,
    })

    ui.label(wording.describe(change, max(columns / 2 - 20, 10)), width: :fill)
    if comparison.is_odd(group) { ui.label("odd", style: unusual) }
    ui.label(group.file_count.with_noun("file"), align: :right, width: :fixed(count_width + 6))
  })
}

fn verdict_label(tally: Tally) {
  (text, style) = match (tally.undecided, tally.accepted, tally.rejected) {
    (_, 0, 0) => ("·", muted)
    (0, _, 0) => (if tally.unwritten == 0 { "✓ written" } else { "✓ accepted" }, good)
    (0, 0, _) => ("✗ rejected", bad)
    (0, _, _) => ("± mixed", unusual)
    else => ("… partly", unusual)
  }

  ui.label(text, style: style, width: :fixed(10))
}

fn quit_dialog(edit app: App) {
  ui.dialog("quit", "Write before quitting?", width: :fixed(58), gap: 1, () => {
    ui.text(
      "Your decisions about {app.review.files_to_write().size.with_noun("file")} aren't written."
    )
    if ui.is_pressed(:char('w'), help: "write and quit") {
      app.write()
      app.is_asking_to_quit = false

      // If a file was refused, she gets to see why while her decisions still exist.
      if app.refused.is_empty() { ui.quit() }
    }

    if ui.is_pressed(:char('d'), help: "discard and quit") { ui.quit() }
    if ui.is_pressed(:escape, help: "go back") { app.is_asking_to_quit = false }
    ui.key_help()
  })
}
