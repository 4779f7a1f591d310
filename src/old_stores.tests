// These tests open a store that was written when scans and withdrawals were always whole.
import codec
import server/scenarios { write_file }
import ./commands { heading, output_of, row, with_machine }

with scenarios

// Level 2 has reels 1 to 3. Level 1 withdraws reel 2 and corrects it, and the log withdraws reel 3
// and adds reel 4.
const old_files: List<(Text, Text)> = [
  (
    "manifest",
    "5d056a84859939006ec8a15fe909f70283766b87abfcfa051ba781200a184f8205419567080407a205fe4b44"
      + "7cefde0ef6a9fd00020482241ff46182517cd8c6031e0120061c62640682517cd8c6011e0020061c62640683"
      + "766b87abfcfa021b81b1c4a4186c01010182241ff46182517cd8c6021f00009e1869d0290482517cd8c6023f"
      + "ffff895d7845630183766b87abfcfa061b7bb54fc31848",
  ),
  (
    "000002.run",
    "829661909060a40379a01ac868c882517cd8c6011e0020061c6264061b208b3a061a404b4c82517cd8c6011e"
      + "00a7991f6264061b208b3a061a808d5b82517cd8c6021e0020061c6264061b208b3a061bc09ee60582517cd8"
      + "c6031e0020061c6264061b208b3a061bc09ee605",
  ),
  (
    "000006.run",
    "8296619090a102241ff46182517cd8c6021f00009e1869d0290482517cd8c6023fffff895d78456301a10379"
      + "a01ac868c882517cd8c6021e00a7991f6264061b208b3a061ac0cf6a",
  ),
  (
    "000005.wal",
    "8296619090a102241ff46182517cd8c6031f00009e1869d0290482517cd8c6033fffff895d78456301608296"
      + "61909060a10379a01ac868c882517cd8c6041e00a7991f6264061b208b3a061a00127a",
  ),
]

fn with_old_store(scene: fn()) {
  with_machine(files: [("db/lock", "")], () => {
    for (name, hex) in old_files {
      write_file("db/{name}", codec.from_hex(hex) else panic("it's hex"))
    }

    scene()
  })
}

test "an old store reads the same, with withdrawals in its log and its runs" {
  rows = heading + row(1, 0, 5) + row(1, 1, 6) + row(2, 1, 7) + row(4, 1, 8)
  with_old_store(() => {
    expect output_of("read db") == rows
    _ = output_of(each("compact db", "compact db --level 0"))
    expect output_of("read db") == rows
  })
}

test "an old store takes withdrawals by hours, and rows with one measurement" {
  moment = "2027-01-06T08:01:00Z"
  with_old_store(() => {
    _ = output_of("withdraw db --since {moment} --until {moment} --only moisture")
    _ = output_of("load db", "2,2027-01-06T08:00:00Z,6,\n3,2027-01-06T08:00:00Z,,103\n")
    _ = output_of(each("status db", "compact db", "compact db --level 0"))
    expect output_of("read db") == """
      reel,time,moisture,thickness
      1,2027-01-06T08:00:00.000Z,5,104.5
      1,2027-01-06T08:01:00.000Z,,104.5
      2,2027-01-06T08:00:00.000Z,6,
      2,2027-01-06T08:01:00.000Z,,104.5
      3,2027-01-06T08:00:00.000Z,,103
      4,2027-01-06T08:01:00.000Z,,104.5

      """
  })
}
