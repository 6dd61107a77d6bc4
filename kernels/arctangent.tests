import ./helpers { digest }

test "the tables never change" {
  expect digest(step_angles) == "101d2a9c8dc4460ecf40b4dcbcb0ef5352ccc5b7075d085bdc6f5c20cdb6c01f"
  expect terms
    == Cubic { a: 11_743_562_013_128_004_906, b: 59_730_845_200_236, c: 546_852_220, d: 5960 }
}
