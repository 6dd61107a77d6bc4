import csv { DecimalMark, RecordOptions, Writer }
import random
import sixtyfour { Fixed, max_value, unit }
import ./samples

data Row is csv.Csv { name: Text, amount: Fixed }
data FloatRow is csv.Csv { name: Text, amount: F64 }

// Returns the amount in a file of one row, or none if it's refused.
fn amount_in(cell: Str, mark: DecimalMark?) -> Fixed? {
  options = RecordOptions { decimal_mark: mark }
  rows = csv.decode<Row>("name;amount\na;{cell}\n", ';', options) catch csv.RecordError(_) {
    return none
  }

  rows[0].amount
}

fn file_of(amount: Fixed, take writer: Writer, mark: DecimalMark?) -> Text {
  var out = writer
  if mark is some(chosen) { out.use_decimal_mark(chosen) }
  out.write_header<Row>()
  out.write_record(Row { name: "a", amount })
  out.take_text()
}

test "CSV refuses 1.500 wherever it could mean 1500" {
  expect amount_in("1.500", :comma) is none
  expect amount_in("1.500", none) is none
  expect amount_in("1.500", :point) == Fixed.parse("1.5")
  expect csv.decode<Row>("name,amount\na,1.500\n", ',')[0].amount == Fixed.parse("1.5")
}

test "CSV reads a comma as the decimal mark" {
  expect amount_in("1,5", :comma) == Fixed.parse("1.5")
  expect amount_in("-0,1", :comma) == Fixed.from_units(-1_844_674_407_370_955_162)
  expect amount_in("9223372036854775807,99999999999999999995", :comma) == max_value
  expect amount_in(each("1.500,25", "9223372036854775808"), :comma) is none
}

test "CSV writes a comma as the decimal mark" {
  (amount, cell) = each((Fixed.parse("1.125"), "1,125"), (unit, "0,00000000000000000005"))
  expect file_of(amount, Writer.for_programs(';'), :comma) == "name;amount\r\na;{cell}\r\n"
  expect amount_in(cell, :comma) == amount
}

test "a sheet for people with semicolons needs a mark to be chosen" {
  expect file_of(Fixed.parse("1.125"), Writer.for_people(';'), none) fails csv.RecordError(_)
}

test "a sheet for people has a negative amount as a number" {
  sheet = file_of(Fixed.parse("-1.125"), Writer.for_people(';'), :comma)
  expect sheet.lines()[1] == `"a";"-1,125"`
}

test "a sheet for people escapes a number of over 15 digits" {
  (short, long) = (Fixed.parse("1.23456789012345"), Fixed.parse("1.234567890123456"))
  expect file_of(short, Writer.for_people(';'), :comma).lines()[1] == `"a";"1,23456789012345"`

  sheet = file_of(long, Writer.for_people(';'), :comma)
  expect sheet.lines()[1] == `"a";"'1,234567890123456"`

  options = RecordOptions { decimal_mark: :comma }
  unescaping = RecordOptions { ..options, unescape_formulas: true }
  expect csv.decode<Row>(sheet, ';', unescaping)[0].amount == long
  expect csv.decode<Row>(sheet, ';', options) fails csv.RecordError(_)
}

// The floats have no digits to lose here, since each cell has at most 15.
test "CSV reads and refuses a cell just as it does for a float" {
  sign = each("", "-", "+")
  whole = each("", "0", "1", "12", "123", "1234", "1.234", "1,234")
  fraction = each("", ".", ",", ".5", ",5", ".25", ",25", ".500", ",500", ".0625", ",0625")
  separator = each<csv.Separator>(';', ',', '\t')
  options = RecordOptions { decimal_mark: each<DecimalMark?>(none, :point, :comma) }
  file = "name{Char(separator)}amount\na{Char(separator)}\"{sign}{whole}{fraction}\"\n"

  floats = csv.decode<FloatRow>(file, separator, options) catch csv.RecordError(_) {
    expect csv.decode<Row>(file, separator, options) fails csv.RecordError(_)
    return
  }

  expect csv.decode<Row>(file, separator, options)[0].amount == Fixed.parse("{floats[0].amount}")
}

test "CSV carries every bit, and the other mark refuses a fraction" (seed: u64) {
  var rng = random.new(seed)
  amount = samples.any_number(edit rng)
  separator = each<csv.Separator>(';', ',')
  (mark, other) = each((DecimalMark.point, DecimalMark.comma), (:comma, :point))
  file = file_of(amount, each(Writer.for_programs(separator), Writer.for_people(separator)), mark)

  options = RecordOptions { decimal_mark: mark, unescape_formulas: true }
  expect csv.decode<Row>(file, separator, options)[0].amount == amount
  if amount.bits().low != 0 {
    mistaken = RecordOptions { ..options, decimal_mark: other }
    expect csv.decode<Row>(file, separator, mistaken) fails csv.RecordError(_)
  }
}
