test "limits are read as they're written" {
  expect Room.read("150x120") == Room { width: 150, height: 120 }
  for (text, tenths) in [("0.1", 1), (".5", 5), ("2", 20), ("3.1", 31), ("150.0", 1500)] {
    expect Bob.read(text) == Bob { tenths }
  }
}
