import ./helpers { box_on, holds, hot, run, scans, stamps }
import ./lists { Refusal }

test "of several rows whose prefix no page has, a break is refused first and a box last" {
  var case = Case {
    originals: scans("A1"),
    breaks: stamps("A1 D1"),
    marks: [run("C1", "C2", hot)],
    blackouts: [box_on("B1")],
  }

  expect holds(case) fails Refusal { message: "breaks.csv: no page has the prefix of D1" }
  case.breaks.clear()
  expect holds(case) fails Refusal { message: "markings.csv: no page has the prefix of C1" }
  case.marks.clear()
  expect holds(case) fails Refusal { message: "blackouts.csv: no page has the prefix of B1" }
}
