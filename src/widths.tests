fn size_of(text: Str, run_years: Count) -> Count? { Width.read(text)?.size(run_years) }

expect size_of("200", 1000) == 200
expect size_of("1%", 250) == 3
expect size_of("100%", 1_000_000_000_000) == 1_000_000_000_000
expect size_of("0.0000000001%", 5) == 1

// In floats, 0.07 * 100 is a little over 7.
expect size_of("7%", 100) == 7

test "what isn't a width is refused" {
  expect Width.read(each("", "%", "0", "0%", "-1%", "100.1%", "0.5", "1 %", "0.00000000001%"))
    is none
}

test "a width reads back from its text" (width: Width) { expect Width.read("{width}") == width }
