// Writes the numbers that are kept as whole tenths, such as lengths, bobs and angles.

type OneDecimal = Decimal(1)

// 120 tenths are written as 12.0.
pub fn tenths_text(tenths: Int) -> Text {
  claim if tenths >= 0 { result == "{tenths / 10}.{tenths % 10}" }

  OneDecimal.units(tenths).text()
}

// The same, but 120 tenths are written as 12.
pub fn short_tenths_text(tenths: Int) -> Text {
  if tenths % 10 == 0 { "{tenths / 10}" } else { tenths_text(tenths) }
}

expect [120, 5, -5].map(tenths => tenths_text(tenths)) == ["12.0", "0.5", "-0.5"]
expect [120, 5, 2475].map(tenths => short_tenths_text(tenths)) == ["12", "0.5", "247.5"]
