import ./measures { Stance }

const tight = Body { room: Room { width: 150, height: 120 }, legs: 4, bob: Bob { tenths: 20 } }
const steady = Stance { bob: 2.0, capped_clearance: 5.0 }
const at_limits = Measures { width: 150.0, height: 120.0, stance: steady }

test "a toy that's just at its limits is allowed, with no penalty" {
  expect tight.allows(at_limits) and tight.penalty(at_limits) == 0.0
}

test "one that's a hair over any of them isn't, but legs alone only limit the clearance" {
  measures = each(
    Measures { ..at_limits, width: 150.001 },
    Measures { ..at_limits, height: 120.001 },
    Measures { ..at_limits, stance: Stance { ..steady, bob: 2.001 } },
    Measures { ..at_limits, stance: Stance { ..steady, capped_clearance: 4.999 } },
  )
  expect not tight.allows(measures) and tight.penalty(measures) > 0.0
  expect Body { legs: 4 }.allows(measures) == (measures.stance?.capped_clearance == 5.0)
}

test "limits are read as they're written" {
  expect Room.read("150x120") == Room { width: 150, height: 120 }
  for (text, tenths) in [("0.1", 1), (".5", 5), ("2", 20), ("3.1", 31), ("150.0", 1500)] {
    expect Bob.read(text) == Bob { tenths }
  }
}
