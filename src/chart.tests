import ./screen_reader { trimmed_lines }

// The years 2026 back to 2019. 2023 was dry.
fn sample() -> Record { Record.of_living_tree([8, 16, 32, 2, 24, 8, 16, 32]) }

fn wide(beam: [Width], position: Position) -> List<Text> {
  var frame = Frame.new((19, 7))
  record = sample()
  draw_wide(edit frame, Scene { record, beam, position }, 2023)
  trimmed_lines(frame.text())
}

test "narrow rings in the same year are joined by a solid line" {
  expect wide([32, 2, 24, 8, 16, 32, 8], Position { bark_year: 2024 }) == [
    "          ╷2020",
    "         █  ▄┃█",
    "record   ██▄█▁██▄",
    "             ┃",
    "         █  ▄┃█",
    "beam    ▄██▄█▁█",
    "     bark 2024┘",
  ]
}

test "narrow rings in different years have dotted lines" {
  expect wide([32, 2, 24], Position { bark_year: 2025 })[1..6] == [
    "         █  ▄┊█",
    "record   ██▄█▁██▄",
    "",
    "             ▄┊█",
    "beam         █▁█",
  ]
}

test "the overview shows the record and the beam to scale" {
  var frame = Frame.new((gutter + 13, 1))  // A column is 34 years.
  record = Record.of_living_tree(List.filled(34 * 4, 10))
  beam = List.filled(34 * 2, Width(10))
  draw_overview(edit frame, Scene { record, beam, position: Position { bark_year: 2026 - 34 * 3 } })
  expect trimmed_lines(frame.text()) == ["years  ········▒▒━━━"]
}

fn close(position: Position) -> List<Text> {
  var frame = Frame.new((31, 7))
  record = sample()
  draw_close(
    edit frame,
    Scene { record, beam: [16, 32, 24, 8, 16], position },
    2023,
    shows_fit: true,
  )
  trimmed_lines(frame.text())
}

test "zoomed in, the rings clash from the missing year back" {
  expect close(Position { bark_year: 2025 }) == [
    "          ╷2020          ╷2025",
    "record ██ ▄▄ ▂▂ ▆▆ ▁▁ ██ ▄▄ ▂▂",
    "       32 16  8 24[ 2]32 16  8",
    "              ✗  ✗[ ✗] =  =",
    "             16  8[24]32 16",
    "beam         ▄▄ ▂▂ ▆▆ ██ ▄▄",
    "                   ▲ 2023",
  ]
}

test "zoomed in, a mark moves the earlier rings back into line" {
  expect close(Position { bark_year: 2025, mark: 2 })[2..] == [
    "       32 16  8 24[ 2]32 16  8",
    "           =  =  =[  ] =  =",
    "          16  8 24[ ∅]32 16",
    "beam      ▄▄ ▂▂ ▆▆    ██ ▄▄",
    "                   ▲ 2023, no r",
  ]
}
