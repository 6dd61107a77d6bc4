import ./helpers { digest }

test "the tables never change" {
  expect digest(step_powers) == "7b1a0770b30730e9d6cddf13626f32ec02fc44c51dcbeaeaa28724e01445da2e"
  expect digest(coefficients.wide)
    == "b3ceed59be879e749a534865fcfcc0d29064d754b0418d758822e10c2e243558"
  expect coefficients.narrow == [6_240_837_187_258_404, 1_877_525_477_726, 508_359_958, 125_131, 28]
}
