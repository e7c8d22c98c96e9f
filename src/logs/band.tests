test "every kHz of the bands up to 2m is read exactly, and fractions are dropped" {
  for khz in 0..=148_000 {
    band = Band.from_mhz(F64(khz) / 1000.0) else continue
    mhz = "{khz / 1000}.{(khz % 1000).zero_pad(3)}"
    expect band.khz(mhz) == khz
    if F64(khz + 1) / 1000.0 <= band.high_mhz {
      expect band.khz("{mhz}99999999999999999999") == khz
    }
  }
}

test "a number may be written in any way that gives a band" {
  expect Band.m20.khz(each("14.1", "014.10", "+14.1000", "1.41e1", "14100E-3")) == 14_100
  expect Band.m2190.khz(".1365") == 136 and Band.submm.khz("7500000") == 7_500_000_000
}

test "anything else gives the lower edge" {
  mhz = each(
    "",
    "14,025",
    "NaN",
    "7.025",
    "14025",
    "-14.025",
    "0",
    "13.99999999999999999999",
    "14.35000000000000000001",
    "1e999999999999999999999",
    "1e-999999999999999999999",
  )
  expect Band.m20.khz(mhz) == 14_000
}

test "each band has a lower edge" {
  expect Band.all.map(band => band.khz(none)).is_sorted()
  edges: List<Band> = [:m2190, :m160, :m80, :m60, :m30, :m17, :m12, :m5]
  expect edges.map(band => band.khz(none))
    == [135, 1_800, 3_500, 5_060, 10_100, 18_068, 24_890, 54_000]
}

test "any text gives a frequency in the band" (band: Band, mhz: Text) {
  expect band.khz(none) <= band.khz(mhz) <= band.khz("{band.high_mhz}")
}
