part of lines

// Splitting a text into lines loses no zero byte.
proof fn zero_is_on_a_line(text: [u8]) {
  decreases text.size
  claim if text.has(0) {
    any line in text.parts('\n') { line.has(0) }
  }

  end = text.find_or_end('\n')
  if end < text.size { zero_is_on_a_line(text[end + 1..]) }
}
