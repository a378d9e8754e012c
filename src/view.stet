// What the screen shows, and what each key does.
import extra/term_ui as ui
import extra/tui { Frame, Run, Style }
import ./app { App }
import ./excerpt { Room, StyledLine }
import ./families { Row }
import ./groups { Comparison, Group, PassageId }
import ./review { Tally }
import ./styles { bad, good, muted, strong, unusual }
import ./whole_file
import ./wording

// This runs again after every key, so the state changes only inside a handler.
pub fn show(edit app: App) {
  ui.intercept_keys(_ => {
    app.notice = none
    false
  })

  header(app)
  ui.with_size((columns, rows) => match app.screen {
    :groups | :family => groups_screen(edit app, columns, rows)
    :members => members_screen(edit app, columns, rows)
    :file(page) => file_screen(location(app.review.comparison, app.member()), page)
  })

  if app.notice is some(notice) {
    ui.text(notice.text, style: if notice.is_warning { unusual } else { good })
  }

  if ui.is_pressed(:char('a'), help: "accept") { app.decide(:accepted) }
  if ui.is_pressed(:char('r'), help: "reject") { app.decide(:rejected) }
  if ui.is_pressed(:char('c'), help: "clear") { app.decide(:undecided) }
  if app.screen is not :file(_) and ui.is_pressed(:enter, help: "inspect") { app.inspect() }
  if app.screen is not :groups and ui.is_pressed(:escape, help: "back") { app.go_back() }
  fold_help = if app.is_folded { "unfold" } else { "fold" }
  if app.screen is :groups and ui.is_pressed(:char('f'), help: fold_help) { app.toggle_folding() }
  if ui.is_pressed(:char('u'), help: "undo") { app.undo() }
  if ui.is_pressed(:char('w'), help: "write") { app.write() }
  if ui.is_pressed(:char('q'), help: "quit") {
    if app.review.total().unwritten > 0 { app.is_asking_to_quit = true } else { ui.quit() }
  }

  ui.key_help()
  if app.is_asking_to_quit { quit_dialog(edit app) }
}

fn header(app: App) {
  total = app.review.total()
  var runs: List<Run> = [
    Run { text: " {app.review.comparison.files.size.with_noun("file")}:", style: strong },
    Run { text: "  {total.accepted.with_commas()} accepted", style: good },
    Run { text: "  {total.rejected.with_commas()} rejected", style: bad },
    Run { text: "  {total.undecided.with_commas()} undecided" },
  ]
  if total.unwritten > 0 {
    runs.push(Run { text: "  {total.unwritten.with_commas()} to write", style: unusual })
  }

  if app.skipped_count > 0 {
    runs.push(Run { text: "  {app.skipped_count.with_commas()} not compared", style: unusual })
  }

  ui.styled_text(runs)
}

// A list whose keys work wherever they're pressed, with j and k beside the arrows.
fn picker(name: Str, count: Size, selected: Size, item: fn(Size)) -> Size {
  var position = ui.list(name, count, selected, i => item(i))
  if ui.is_pressed(:char('j')) and position + 1 < count { position += 1 }
  if ui.is_pressed(:char('k')) and position > 0 { position -= 1 }
  position
}

fn groups_screen(edit app: App, columns: Size, rows: Size) {
  listed = app.rows()
  var selected = app.row_at()
  position = "{selected + 1} of {listed.size.with_commas()}"
  (name, title) = if app.screen is :family and app.family() is some(number) {
    ("family", "Group {position}: {row_wording(app, :family(number), columns)}")
  } else if app.is_folded {
    ("folded", "Row {position}, with families folded")
  } else {
    ("groups", "Group {position}")
  }

  largest = app.passages(listed[0])
  ui.panel(title, height: list_height(listed.size, rows), () => {
    selected = picker(name, listed.size, selected, i => list_row(app, listed[i], largest, columns))
  })

  app.select(listed[selected])
  examples_panel(app.review.comparison, app.passages(app.row()))
}

// A list and its border take up to half of the rows.
fn list_height(count: Size, rows: Size) -> ui.Length { :fixed(min(count + 2, max(rows / 2, 3))) }

// Shows as many examples as fit. The second is the rarest, which is the likeliest to be a mistake.
fn examples_panel(comparison: Comparison, group: Group) {
  count = group.examples.size
  title = if count > 1 {
    "Examples, from {count.with_commas()} different surroundings"
  } else if group.members.size > 1 and comparison.file_of(group.members[0]).kind is not :text {
    "Example: one of {group.members.size.with_noun("file")}"
  } else if group.members.size > 1 {
    "Example: all {group.members.size.with_commas()} have the same surroundings"
  } else {
    "The only one"
  }

  ui.panel(title, height: :fill, padding: (1, 0), () => ui.canvas((edit frame) => {
    room = if count == 1 {
      room_for_one(frame)
    } else {
      Room { columns: frame.columns, context_lines: 0, changed_lines: 3 }
    }

    var rows = List<StyledLine>()
    for turn in 0..count {
      id = group.examples[if turn == 0 { 0 } else if turn == 1 { count - 1 } else { turn - 1 }]
      example = passage_rows(comparison, id, room)
      if turn > 0 and rows.size + example.size > frame.rows { break }
      rows.append(example)
    }

    for y, row in rows { frame.put_row(0, y, row) }
  }))
}

fn room_for_one(frame: Frame) -> Room {
  Room {
    columns: frame.columns,
    context_lines: min(frame.rows / 5, 3),
    changed_lines: max(frame.rows / 3, 1),
  }
}

fn location(comparison: Comparison, id: PassageId) -> Text {
  file = comparison.file_of(id)
  "{wording.visible(file.name)}:{file.lines[comparison.places[id].index]}"
}

fn passage_rows(comparison: Comparison, id: PassageId, room: Room) -> List<StyledLine> {
  var rows = excerpt.rows(comparison.file_of(id), comparison.places[id].index, room)
  rows.insert(0, [Run { text: location(comparison, id), style: styles.file_name }])
  rows
}

// Inside a family, a star marks a group that has a verdict of its own.
fn list_row(app: App, row: Row, largest: Group, columns: Size) {
  passages = app.passages(row)
  count_width = largest.members.size.with_commas().size
  ui.row(gap: 1, () => {
    verdict_label(app.review.tally(passages.members))
    if app.screen is :family {
      ui.label(if app.review.group_has_own_verdict(passages.number) { "*" } else { " " })
    }

    ui.label("{passages.members.size.with_commas().pad_start(count_width)}×", style: strong)

    ui.label(row_wording(app, row, columns), width: :fill)
    if passages.is_odd(largest) { ui.label("odd", style: unusual) }
    if row is :family(number) {
      ui.label(app.review.families.all[number].groups.size.with_noun("group"))
    }

    ui.label(passages.file_count.with_noun("file"), align: :right, width: :fixed(count_width + 6))
  })
}

fn row_wording(app: App, row: Row, columns: Size) -> Text {
  match row {
    :group_at(at) =>
      wording.describe(app.review.comparison.summary(at).change, max(columns / 2 - 20, 10))
    :family(number) => {
      // Two quotations have to leave room for the count of groups.
      pattern = app.review.families.all[number].pattern
      has_two = pattern is :like(removed, added) and not removed.is_empty() and not added.is_empty()
      wording.describe_pattern(pattern, max(columns / 2 - if has_two { 28 } else { 20 }, 10))
    }
  }
}

fn verdict_label(tally: Tally) {
  (text, style) = match (tally.undecided, tally.accepted, tally.rejected) {
    (_, 0, 0) => ("·", muted)
    (0, _, 0) => (if tally.unwritten == 0 { "✓ written" } else { "✓ accepted" }, good)
    (0, 0, _) => ("✗ rejected", bad)
    (0, _, _) => ("± mixed", unusual)
    else => ("… partly", unusual)
  }

  ui.label(text, style: style, width: :fixed(10))
}

fn members_screen(edit app: App, columns: Size, rows: Size) {
  comparison = app.review.comparison
  members = app.group().members[..]
  var selected = app.member_at
  change = row_wording(app, app.row(), columns)
  title = "Member {selected + 1} of {members.size.with_commas()}: {change}"
  ui.panel(title, height: list_height(members.size, rows), () => {
    selected = picker("members", members.size, selected, i => member_row(app, members[i], columns))
  })

  id = members[selected]
  others = comparison.file_of(id).patch.passages.size - 1
  about_file = if others == 0 {
    "The only change"
  } else {
    "One of {(others + 1).with_commas()} changes"
  }

  ui.panel("{about_file} in this file", height: :fill, padding: (1, 0), () => {
    ui.canvas((edit frame) => {
      for y, row in passage_rows(comparison, id, room_for_one(frame)) { frame.put_row(0, y, row) }
    })
  })

  app.member_at = selected
}

// A star marks a member that has a verdict of its own.
fn member_row(app: App, id: PassageId, columns: Size) {
  comparison = app.review.comparison
  file = comparison.file_of(id)
  index = comparison.places[id].index
  (lead, trail) = excerpt.around(file, index, columns / 3)
  ui.row(gap: 1, () => {
    verdict_label(app.review.tally([id]))
    ui.label(if app.review.has_own_verdict(id) { "*" } else { " " })
    ui.label(
      last_columns(location(comparison, id), columns / 3),
      style: styles.file_name,
      width: :fixed(columns / 3),
    )
    ui.styled_text(
      [
        Run { text: lead.trim_start() },
        Run {
          text: wording.clipped(file.patch.added(index), columns / 4),
          style: Style { ..good, underline: true },
        },
        Run { text: trail },
      ],
      wraps: false,
      width: :fill,
    )
  })
}

// The end of a path says more than its start.
fn last_columns(text: Str, columns: Size) -> Text {
  if text.size <= columns { text } else { "…" + text.last_bytes(max(columns - 1, 0)) }
}

fn file_screen(title: Str, page: whole_file.Page) {
  ui.panel(title, padding: (1, 0), () => ui.with_size((columns, rows) => {
    ui.scroll_list("file", page.rows.size, i => ui.styled_text(page.rows[i]))
    if ui.after("open at the passage", 0ms) {
      text_columns = max(columns - 1, 0)  // The last has the scroll bar.
      ui.scroll_to("file", page.marked_row)
      ui.scroll_by("file", page.marked_depth(text_columns) - min(rows / 4, 3))
    }

    if ui.is_pressed(:char('j')) { ui.scroll_by("file", 1) }
    if ui.is_pressed(:char('k')) { ui.scroll_by("file", -1) }
  }))
}

fn quit_dialog(edit app: App) {
  ui.dialog("quit", "Write before quitting?", width: :fixed(58), gap: 1, () => {
    ui.text(
      "Your decisions about {app.review.files_to_write().size.with_noun("file")} aren't written."
    )
    if ui.is_pressed(:char('w'), help: "write and quit") {
      app.write()
      app.is_asking_to_quit = false

      // If a file was refused, she gets to see why while her decisions still exist.
      if app.review.files_to_write().is_empty() { ui.quit() }
    }

    if ui.is_pressed(:char('d'), help: "discard and quit") { ui.quit() }
    if ui.is_pressed(:escape, help: "go back") { app.is_asking_to_quit = false }
    ui.key_help()
  })
}
