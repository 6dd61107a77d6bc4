import bytes { Bytes }
import csv { DecimalMark, RecordOptions, Writer }
import json
import sixtyfour { Fixed, max_value, unit }

data Row is csv.Csv, Bytes { name: Text, amount: Fixed }

// Returns the amount in a file of one row, or none if it's refused.
fn amount_in(cell: Str, mark: DecimalMark?) -> Fixed? {
  options = RecordOptions { decimal_mark: mark }
  rows = csv.decode<Row>("name;amount\na;{cell}\n", ';', options) catch csv.RecordError(_) {
    return none
  }

  rows[0].amount
}

fn file_of(amount: Fixed, take writer: Writer, mark: DecimalMark?) -> Text {
  var out = writer
  if mark is some(chosen) { out.use_decimal_mark(chosen) }
  out.write_header<Row>()
  out.write_record(Row { name: "a", amount })
  out.take_text()
}

test "CSV refuses 1.500 wherever it could mean 1500" {
  expect amount_in("1.500", :comma) is none
  expect amount_in("1.500", none) is none
  expect amount_in("1.500", :point) == Fixed.parse("1.5")
  expect csv.decode<Row>("name,amount\na,1.500\n", ',')[0].amount == Fixed.parse("1.5")
}

test "CSV reads a comma as the decimal mark" {
  expect amount_in("1,5", :comma) == Fixed.parse("1.5")
  expect amount_in("-0,1", :comma) == Fixed.from_units(-1_844_674_407_370_955_162)
  expect amount_in("9223372036854775807,99999999999999999995", :comma) == max_value
  expect amount_in(each("1.500,25", "9223372036854775808"), :comma) is none
}

test "CSV writes a comma as the decimal mark" {
  (amount, cell) = each((Fixed.parse("1.125"), "1,125"), (unit, "0,00000000000000000005"))
  expect file_of(amount, Writer.for_programs(';'), :comma) == "name;amount\r\na;{cell}\r\n"
  expect amount_in(cell, :comma) == amount
}

test "a sheet for people has a negative amount as a number" {
  sheet = file_of(Fixed.parse("-1.125"), Writer.for_people(';'), :comma)
  expect sheet.lines()[1] == `"a";"-1,125"`
}

test "JSON writes a string, and reads a bare number from its own digits" {
  expect json.encode(Fixed.parse("1.125")) == `"1.125"`
  expect json.decode<Fixed>("9007199254740993.00000000000000000005")
    == Fixed.from_int(9_007_199_254_740_993).add(unit)
  expect json.decode<Fixed>(each("1e3", `"1,5"`, "9223372036854775808")) fails _
}

test "the binary format holds the printed text" {
  saved = concat([[u8(0x40 + 6)], "-1.125".bytes])
  expect bytes.encode(Fixed.parse("-1.125")) == saved
  expect bytes.try_decode<Fixed>(saved) == Fixed.parse("-1.125")
}
