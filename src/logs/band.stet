// The amateur bands, as the ADIF standard names and bounds them.
pub module

import decimal { Unbounded }

pub table Band | label: Str | low_mhz: F64 | high_mhz: F64 {
  m2190        | "2190m"    | 0.1357       | 0.1378
  m630         | "630m"     | 0.472        | 0.479
  m560         | "560m"     | 0.501        | 0.504
  m160         | "160m"     | 1.8          | 2.0
  m80          | "80m"      | 3.5          | 4.0
  m60          | "60m"      | 5.06         | 5.45
  m40          | "40m"      | 7.0          | 7.3
  m30          | "30m"      | 10.1         | 10.15
  m20          | "20m"      | 14.0         | 14.35
  m17          | "17m"      | 18.068       | 18.168
  m15          | "15m"      | 21.0         | 21.45
  m12          | "12m"      | 24.89        | 24.99
  m10          | "10m"      | 28.0         | 29.7
  m8           | "8m"       | 40.0         | 45.0
  m6           | "6m"       | 50.0         | 54.0
  m5           | "5m"       | 54.000001    | 69.9
  m4           | "4m"       | 70.0         | 71.0
  m2           | "2m"       | 144.0        | 148.0
  m1_25        | "1.25m"    | 222.0        | 225.0
  cm70         | "70cm"     | 420.0        | 450.0
  cm33         | "33cm"     | 902.0        | 928.0
  cm23         | "23cm"     | 1240.0       | 1300.0
  cm13         | "13cm"     | 2300.0       | 2450.0
  cm9          | "9cm"      | 3300.0       | 3500.0
  cm6          | "6cm"      | 5650.0       | 5925.0
  cm3          | "3cm"      | 10000.0      | 10500.0
  cm1_25       | "1.25cm"   | 24000.0      | 24250.0
  mm6          | "6mm"      | 47000.0      | 47200.0
  mm4          | "4mm"      | 75500.0      | 81000.0
  mm2_5        | "2.5mm"    | 119980.0     | 123000.0
  mm2          | "2mm"      | 134000.0     | 149000.0
  mm1          | "1mm"      | 241000.0     | 250000.0
  submm        | "submm"    | 300000.0     | 7500000.0
}

pub fn Band.from_label(label: Str) -> Band? {
  Band.all.first_where(band => band.label.equals_no_case_ascii(label))
}

pub fn Band.from_mhz(mhz: F64) -> Band? {
  Band.all.first_where(band => band.low_mhz <= mhz <= band.high_mhz)
}

// Rounds a FREQ down to kHz. One that isn't a number in this band gives the band's lower edge.
pub fn Band.khz(self, mhz: Str?) -> Int {
  if mhz is some(text) and @holds(text) { whole_khz(text) } else { whole_khz("{@low_mhz}") }
}

fn Band.holds(self, mhz: Str) -> Bool {
  number = Unbounded.read(mhz) else return false
  number.compare(exact(@low_mhz)) >= 0 and number.compare(exact(@high_mhz)) <= 0
}

fn exact(edge: F64) -> Unbounded { Unbounded.read("{edge}") else panic("an edge is a number") }

// This goes by the digits, since a float can fall just short of a whole number of kHz.
fn whole_khz(mhz: Str) -> Int {
  (digits, scale) = (decimal.split(mhz) else panic("it's a number")).significant()
  width = digits.size + scale + 3
  digits.first_bytes(width).pad_end(width, '0').to_int() else panic("it's in a band")
}

expect Band.from_label("20M") == :m20 and Band.from_label("21m") is none
expect Band.from_mhz(7.0) == :m40 and Band.from_mhz(7.3) == :m40 and Band.from_mhz(7.31) is none
