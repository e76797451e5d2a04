const sleep_words: List<Text> = ["sleep", "wait", "z"]

test "a sleep takes from 1 to 100 nights, however it's written" {
  for word in sleep_words {
    for nights in 0..=300 {
      expected: Command = if 1 <= nights <= 100 { :sleep(nights) } else { :sleep_out_of_range }
      expect parse("{word} {nights}") == expected
      expect parse(" {word.upper_ascii()} \t {nights.zero_pad(30)} ") == expected
    }
  }
}

// The first two would be 1 if they wrapped.
test "a number of any length is out of range" {
  digits: Text = each("4294967297", "18446744073709551617", "9".repeat(5000), "0".repeat(5000))
  expect parse("sleep {digits}") == :sleep_out_of_range
}

test "a count that isn't just digits isn't understood" {
  count = each("-1", "+1", "1.0", "1_0", "1e1", "٣", "soon", "2 3", "99999999999999999999x")
  expect parse("sleep {count}") is none
}

test "filler goes with a single sleep, and never with a count" {
  for word in sleep_words {
    for filler in filler_words {
      expect parse("{word} {filler}") == :sleep(1) and parse("{filler} {word}") == :sleep(1)
      for count in [0, 25] {
        expect parse("{filler} {word} {count}") is none
        expect parse("{word} {filler} {count}") is none
        expect parse("{word} {count} {filler}") is none
      }
    }
  }
}
