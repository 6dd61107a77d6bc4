import bytes
import sixtyfour { Fixed }

test "the binary format holds the printed text" {
  saved = concat([[u8(0x40 + 6)], "-1.125".bytes])
  expect bytes.encode(Fixed.parse("-1.125")) == saved
  expect bytes.try_decode<Fixed>(saved) == Fixed.parse("-1.125")
}
