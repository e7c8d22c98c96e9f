// The fields that the rules need. All others are skipped, unless they're asked for.
pub module

pub table Field | tag: Str {
  call          | "CALL"
  date          | "QSO_DATE"
  time_on       | "TIME_ON"
  band          | "BAND"
  frequency     | "FREQ"
  mode          | "MODE"
}

internal fn field_named(name: [u8]) -> Field? {
  Field.all.first_where(each => name.equals_no_case_ascii(each.tag))
}
