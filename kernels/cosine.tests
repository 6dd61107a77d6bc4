import ./helpers { digest }

test "the tables never change" {
  expect digest(cosines) == "957eaec0fd80ec346dc150228ab24313946f67a651aa88e5982fb1116673f2d1"
  expect sine_terms
    == Cubic { a: 14_488_038_916_154_245_685, b: 363_645_458_602_981, c: 2_738_217_788, d: 9818 }
  expect versine_terms
    == Cubic { a: 11_378_879_155_978_302_162, b: 142_803_237_657_302, c: 716_863_740, d: 1928 }
}
