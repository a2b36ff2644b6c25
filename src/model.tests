fn with_line(fields: Str) -> Text {
  `{"name": "Test", "currency": "CHF", "lines": [{"name": "Hail", ` + fields + "}]}"
}

fn complaint(source: Str) -> Text {
  _ = parse(source) catch e { return "{e}" }
  "accepted"
}

const example: [u8] = embed "../examples/alpine.json"
const fixed = `"severity": {"type": "fixed", "amount": 5}`

test "a line is read with its defaults" {
  expect parse(with_line(`"claims_per_year": 2, ` + fixed)).lines
    == [Line { name: "Hail", claims_per_year: 2.0, severity: :fixed(Fixed { amount: 5 }) }]
}

test "the example model is valid" { expect parse(example).lines.size == 4 }

test "a mistake is refused, and its place is named" {
  (fields, place) = each(
    (`"claims_per_year": -1, ` + fixed, "claims_per_year"),
    (`"claims_per_year": 1e999, ` + fixed, "claims_per_year"),
    (`"claims_per_year": 1, "limt": 9, ` + fixed, "limt"),
    (`"claims_per_year": 1, "limit": 0.5, ` + fixed, "limit"),
    (`"claims_per_year": 1, "deductible": -1, ` + fixed, "deductible"),
    (`"claims_per_year": 1, "severity": ` + `{"type": "gamma"}`, "severity"),
    (
      `"claims_per_year": 1, "severity": ` + `{"type": "pareto", "minimum": 1, "alpha": 0}`,
      "alpha",
    ),
  )
  expect complaint(with_line(fields)).contains(place)
}

test "a model needs a line, and a name that's safe to print" {
  expect complaint(`{"name": "Test", "currency": "CHF", "lines": []}`).contains("lines")
  valid = with_line(`"claims_per_year": 2, ` + fixed)
  expect complaint(valid.replace("Test", each(" ", `a\nb`, `\u001b[2J`))).contains("one line")
}
