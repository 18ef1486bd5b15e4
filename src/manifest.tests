fn piece(size: Int, digit: Str = "a") -> Text { "{size}:{digit.repeat(64)}" }

fn parse(line: Str) -> Manifest? { Manifest.parse(line.words().list()) }

test "a piece reads back from its text" (original: Piece) {
  expect Piece.parse(original.text()) == original
}

test "a list keeps its files in order, and needs a repeated piece only once" {
  manifest = parse("demo.mp4 {piece(9)} {piece(5, "B")} {piece(9)} README {piece(5, "b")}")
    else panic("the list is valid")
  expect manifest.files.map(file => "{file.name} {file.pieces.size}") == ["demo.mp4 3", "README 1"]
  expect manifest.distinct_pieces().map(it => it.text()) == [piece(9), piece(5, "b")]
}

test "a malformed list is refused" {
  for line in [
    "",
    "demo",
    piece(1),
    "demo {piece(1)} empty",
    "demo {piece(1)} demo {piece(2)}",
    "demo {piece(0)}",
    "demo {piece(-1)}",
    "demo {piece(1_048_577)}",
    "demo {piece(1, "g")}",
    "demo {piece(1)}aa",
    "demo 1:aa",
    "../demo {piece(1)}",
    "a/b {piece(1)}",
    "-rf {piece(1)}",
    "{"n".repeat(101)} {piece(1)}",
  ] {
    expect parse(line) is none
  }
}

test "a list may have 2,048 pieces and 64 files, and no more" {
  expect parse("demo" + " {piece(1_048_576)}".repeat(2_048)) is not none
  expect parse("demo" + " {piece(1)}".repeat(2_049)) is none
  expect parse(List.filled_by(64, i => "f{i} {piece(1)}").join(" ")) is not none
  expect parse(List.filled_by(65, i => "f{i} {piece(1)}").join(" ")) is none
}
