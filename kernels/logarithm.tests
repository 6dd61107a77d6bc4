import ./helpers { digest }

test "the tables never change" {
  expect digest(steps.map(step => step.reciprocal))
    == "be1345012d8559901a75a4cb92cc0cbf87540d043b235c9dd3721b8300a013b2"
  expect digest(steps.map(step => step.logarithm))
    == "ffad13785b39edc8cf055c6e4a6a4948729289e880234dc5c9bb04994234bbca"
  expect digest(coefficients) == "5952342cfdadd7d123847c779996a23007c7a87f32c247f4241e42ab9e719069"
}
