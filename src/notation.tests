import ./samples { Slot, key_at }

fn reprinted(line: Str) -> Text {
  var parser = ScanParser.new(), out = ""
  if parser.parse("{line}\n") is some(scan) { add_row(edit out, scan) }
  out
}

test reprinted {
  "7,2027-01-06T08:00:00Z,6.50,100"        => "7,2027-01-06T08:00:00.000Z,6.5,100\n"
  `"007","2027-01-06 09:00:00.25+01:00",-1,1e2` => "7,2027-01-06T08:00:00.250Z,-1,100\n"
  "0,0000-01-01T00:00:00.000001000Z,0,0.000001" => "0,0000-01-01T00:00:00.000001Z,0,0.000001\n"
  "reel,time,moisture,thickness"           => ""
  "\u{feff}reel,time,moisture,thickness\r" => ""
  ""                                       => ""
}

test "the largest values are kept exactly" {
  line = "9223372036854775807,9999-12-31T23:59:59.999999Z,9000000000000,-9000000000000"
  expect reprinted(line) == "{line}\n"
}

test "a row that can't be stored exactly is refused" {
  expect reprinted("7,2027-01-06T08:00:00Z,6.5") fails Mistake.bad_row
  expect reprinted(`7,2027-01-06T08:00:00Z,6.5,"1`) fails Mistake.bad_row
  expect reprinted("reel,time,thickness,moisture") fails Mistake.bad_reel
  expect reprinted("-1,2027-01-06T08:00:00Z,6.5,1") fails Mistake.bad_reel
  expect reprinted("7,2027-01-06T08:00:00,6.5,1") fails Mistake.bad_time
  expect reprinted("7,2027-01-06T08:00:00.0000001Z,6.5,1") fails Mistake.bad_time
  expect reprinted("7,2027-01-06T08:00:00.0000000001Z,6.5,1") fails Mistake.bad_time
  expect reprinted("7,2027-01-06T08:00:00Z,6.0000001,1") fails Mistake.bad_measurement
  expect reprinted("7,2027-01-06T08:00:00Z,6.5, ") fails Mistake.bad_measurement
}

test "a row may leave out either measurement, but not both" {
  (start, empty, ending) = ("7,2027-01-06T08:00:00.000Z", each("", `""`), each("", "\r"))
  expect reprinted("{start},0,{empty}{ending}") == "{start},0,\n"
  expect reprinted("{start},{empty},104.5{ending}") == "{start},,104.5\n"
  expect reprinted("{start},{empty},{empty}{ending}") fails Mistake.no_measurement
}

test "a leap second is refused, and doesn't take the place of another scan" {
  moment = each("2016-12-31T23:59:60Z", "2016-12-31T23:59:60.5Z", "2017-01-01 00:59:60+01:00")
  expect reprinted("7,{moment},6.5,1") fails Mistake.leap_second
  expect parse_range("7@{moment}", none) fails Mistake.leap_second
}

test "a row reads back as the scan that was printed" (reel: Reel, micros: u32, a: Int, b: Int) {
  key = Key { reel, time: Moment.epoch() + 1us * Int(micros) }
  scan = Scan { key, moisture: Measurement.units(a), thickness: Measurement.units(b) }
  var parser = ScanParser.new(), row = ""
  add_row(edit row, scan)
  expect parser.parse(row) == scan
}

type Line = header | empty | spaces | tab | scan(Slot)
data Export { has_mark: Bool, uses_crlf: Bool, first: Line, rest: List<Line> }

test "joined files give all their scans, however each was saved" (exports: [Export]) {
  var parser = ScanParser.new()
  for export in exports {
    for at, line in [export.first] + export.rest {
      var expected: Scan? = none, text = if at == 0 and export.has_mark { "\u{feff}" } else { "" }
      match line {
        :header => text.add("{header}\n")
        :empty => text.add("\n")
        :spaces => text.add("  \n")
        :tab => text.add("\t\n")
        :scan(slot) => {
          scan = Scan { key: key_at(slot), moisture: 6.4, thickness: 104.5 }
          add_row(edit text, scan)
          expected = scan
        }
      }

      if export.uses_crlf { text = text.replace("\n", "\r\n") }
      expect parser.parse(text) == expected
    }
  }
}

test "a range includes both of its ends, and nothing beyond them" {
  noon = parse_time("2027-01-06T12:00:00Z")
  range = parse_range("7@2027-01-06T12:00:00Z", "9@2027-01-06T12:00:00Z")
  expect range.has(Key { reel: 7, time: noon }) and range.has(Key { reel: 9, time: noon })
  expect range.has(Key { reel: 8, time: noon - 24h })
  expect not range.has(Key { reel: 7, time: noon - 1us })
  expect not range.has(Key { reel: 9, time: noon + 1us })
}

test "a reel by itself stands for all of its times" {
  moment = parse_time(each("0000-01-01T00:00:00Z", "9999-12-31T23:59:59.999999Z"))
  reel = each(6..=8)
  expect parse_range("7", none).has(Key { reel, time: moment }) == (reel == 7)
}

test "a backward range is refused" {
  expect parse_range("8", "7") fails Mistake.backward_range
  expect parse_range(
    "7@2027-01-06T12:00:00.000001Z",
    "7@2027-01-06T12:00:00Z",
  ) fails Mistake.backward_range
}
