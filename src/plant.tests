fn with_rows(rows: Str) -> Plant { parse("chiller,capacity_tr,valves,pumps,compressor\n{rows}") }

test "chillers have their own valves and compressor, and share pumps" {
  plant = with_rows("A,2500,A-V1 A-V2,P1|P2 P3,A-C\nB,1000,,P1|P2,B-C")
  expect plant.chillers[0] == Chiller {
    name: "A",
    rating: 2500,
    valves: ["A-V1", "A-V2"],
    pump_banks: [["P1", "P2"], ["P3"]],
    compressor: "A-C",
  }

  expect plant.kind_of("P2") == :pump
  expect plant.kind_of("P4") is none
  expect plant.chillers[1].uses(each("B", "B-C", "P2"))
  expect not plant.chillers[1].uses(each("A", "A-V1", "P3"))
}

test "only a pump may be named twice" {
  expect with_rows("A,1,V,P,C\nB,1,W,P,C") fails Mistake {
    line: 3,
    message: "C is already the name of a compressor",
  }

  expect with_rows(
    "A,1,V,P,C\n" + each("A,1,W,P,D", "B,1,V,P,D", "B,1,P,Q,D", "B,1,W,V,D")
  ) fails Mistake { line: 3, .. }
}

test "a chiller needs a name, a capacity and a compressor" {
  expect with_rows("") fails Mistake { message: "there are no chillers", .. }
  expect with_rows("A,{each("", "0", "-5", "2.5", "1000000001")},V,P,C") fails Mistake {
    line: 2,
    ..,
  }

  expect with_rows(each(",1,V,P,C", "A,1,V,P,", "A,1,V,P|,C", "A\u{1b},1,V,P,C")) fails Mistake {
    line: 2,
    ..,
  }
}
