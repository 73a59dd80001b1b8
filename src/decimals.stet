// Writes the numbers that are kept as whole tenths, such as lengths, bobs and angles.

type OneDecimal = Decimal(1)

// 120 tenths are written as 12.0.
pub fn tenths_text(tenths: Int) -> Text {
  claim if tenths >= 0 { result == "{tenths / 10}.{tenths % 10}" }

  OneDecimal.units(tenths).text()
}

expect [120, 5, -5].map(tenths => tenths_text(tenths)) == ["12.0", "0.5", "-0.5"]
