// The lemmas about how markers are spelled.

part of tablenotes

proof fn repeats_keep_bytes(part: Str, count: Int) {
  require count >= 1
  claim part.repeat(count).bytes[..part.size] == part.bytes
  claim every byte in part.repeat(count).bytes { part.bytes.has(byte) }

  if count > 1 { repeats_keep_bytes(part, count - 1) }
}

proof fn letters_differ(a: Int, b: Int) {
  require a >= 0 and b >= 0 and in_letters(a) == in_letters(b)
  claim a == b

  if a > 0 and b > 0 { letters_differ((a - 1) / 26, (b - 1) / 26) }
}

proof fn symbols_differ(a: Int, a_count: Int, b: Int, b_count: Int) {
  require 0 <= a < symbol_count and 0 <= b < symbol_count and a_count >= 1 and b_count >= 1
  require symbol(a).repeat(a_count) == symbol(b).repeat(b_count)
  claim a == b and a_count == b_count

  repeats_keep_bytes(symbol(a), a_count)
  repeats_keep_bytes(symbol(b), b_count)
}

proof fn spellings_differ(a: Marker, b: Marker) {
  claim if a.spelling() == b.spelling() { a == b }

  if a.spelling() == b.spelling() {
    match a.style {
      :numbers => distinct_ints_print_differently(a.ordinal, b.ordinal)
      :letters => letters_differ(a.ordinal, b.ordinal)
      :symbols => symbols_differ(
        (a.ordinal - 1) % symbol_count,
        (a.ordinal - 1) / symbol_count + 1,
        (b.ordinal - 1) % symbol_count,
        (b.ordinal - 1) / symbol_count + 1,
      )
    }
  }
}
