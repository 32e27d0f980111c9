fn drawing(width: Int, height: Int, text: Str) -> Drawing {
  Drawing {
    description: text,
    width,
    height,
    shapes: [:writing(5, 6, :start, :word, [Span { text }])],
  }
}

test "drawings are stacked on a sheet that's as wide as the widest" {
  sheet = document([drawing(300, 100, "one"), drawing(500, 200, "two")])
  expect sheet.starts_with(`<svg xmlns="http://www.w3.org/2000/svg" width="500" height="332" `)
  expect sheet.contains(`transform="translate(0 132)"`)
  expect sheet.ends_with("</g>\n</svg>\n")
}

test "text can't become markup" {
  sheet = document([drawing(300, 100, "<b>&")])
  expect sheet.count("&lt;b&gt;&amp;") == 2 and not sheet.contains("<b>")
}

test "a meaning keeps the spaces inside it" {
  shapes: List<Shape> = [:writing(5, 6, :start, :meaning, [Span { text: "to  wish" }])]
  sheet = document([Drawing { description: "hope", width: 300, height: 100, shapes }])
  expect sheet.contains(` xml:space="preserve">to  wish</tspan>`)
}

test "wide, bold and large letters get more room" {
  plain = text_width([Span { text: "hope" }], :word)
  expect text_width([Span { text: "lilt" }], :word) < plain
  expect text_width([Span { text: "mown" }], :word) > plain
  expect text_width([Span { text: "hope", is_bold: true }], :word) > plain
  expect text_width([Span { text: "hope" }], :title) > plain
}
