import /src/path { vec }

test "a name can't break out of its string" {
  expect escaped(`a) Tj (\`) == `a\) Tj \(\\`
  expect escaped("Ärmel – 袖\n") == `\304rmel - ??`
}

test "the table at the end leads to every object" (label: Text) {
  var page = Drawing.new()
  page.write(vec(1.0, 2.0), label, Lettering { height: 3.0 })
  file = document(vec(210.0, 297.0), [Figure { size: vec(9.0, 9.0), drawing: page }], [page, page])
  lines = file.lines()
  table_at = lines[lines.size - 2].to_int() else panic("startxref has a number")
  rows = file[table_at..].lines()
  expect rows[0] == "xref" and rows[1] == "0 11"
  for number in 1..=10 {
    at = rows[number + 2][..10].to_int() else panic("a row starts with an offset")
    expect file[at..].starts_with("{number} 0 obj\n")
  }
}

test "a no-break space is printed as one" { expect escaped("500\u{a0}g") == `500\240g` }

test "every character of Latin-1, apart from the controls, is printed by its own code" {
  for code in 0x20..=0xff {
    if 0x7f <= code < 0xa0 { continue }
    written = escaped("{Char(u8(code))}")
    octal = written.strip_prefix(`\`)?.parse_digits(8)
    expect (if octal is some(number) { Int(number) } else { Int(written[written.size - 1]) })
      == code
  }
}
