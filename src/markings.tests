import ./helpers { holds, scans, stamp, stamps }
import ./lists { Case, Mark }
import ./remodeling { remodel }

// Open is ranked over Secret on purpose, and Released is a clearance in a field of its own.
const precedence: List<Marking> = [
  Marking { field: "Access", name: "Privileged", meaning: :other, rank: 0 },
  Marking { field: "Access", name: "Open", meaning: :cleared, rank: 1 },
  Marking { field: "Access", name: "TopSecret", meaning: :confidential, rank: 2 },
  Marking { field: "Access", name: "Secret", meaning: :confidential, rank: 3 },
  Marking { field: "Access", name: "Unsure", meaning: :other, rank: 4 },
  Marking { field: "Release", name: "Released", meaning: :cleared, rank: 5 },
  Marking { field: "Issue", name: "Hot", meaning: :other, rank: 6 },
  Marking { field: "Issue", name: "Cold", meaning: :other, rank: 7 },
]

// Has one document, A1 to A2. Takes markings such as "A1=Open A2=Hot".
fn case_with(marks: Str) -> Case {
  Case {
    originals: scans("A1 A2"),
    breaks: stamps("A1"),
    precedence,
    marks: marks.words().map(text => {
      (page, name) = text.cut('=')
      marking = precedence.first_where(each => each.name == name) else panic("no such marking")
      Mark { stamp: stamp(page), marking }
    }),
  }
}

fn outcome(case: Case) -> Text {
  document = remodel(case).documents[0]
  "{document.status.name}: {document.markings.map(marking => marking.name).sorted().join(" ")}"
}

test "each field takes the strongest marking on any page" {
  case = case_with("A1=Secret A1=Cold A2=Hot A2=TopSecret A2=Cold")
  expect outcome(case) == "confidential: Hot TopSecret"
  expect holds(case).is_empty()
}

test "a document that nobody marked is neither cleared nor held" {
  expect outcome(case_with("")) == "uncleared: "
  expect holds(case_with("")).is_empty()
}

test "a document is cleared if every page is, in the same fields" {
  marks = "A1=Open A2=Released A2=Unsure"
  expect outcome(case_with("{marks} A1=Released A2=Open")) == "cleared: Open Released"
  expect outcome(case_with(marks)) == "uncleared: Unsure"
  expect holds(case_with(marks)) == ["A1: partly_cleared A1", "A1: partly_cleared A2"]
}

test "a page's hold names each field that it lacks, whatever order the rows are in" {
  case = case_with(each("A1=Open A1=Released", "A1=Released A1=Open"))
  expect remodel(case).documents[0].concerns.map(concern => concern.message)
    == ["not marked cleared in Access or Release, though other pages of the document are"]
}

test "one confidential page removes every clearance, whatever the precedence says" {
  case = case_with("A1=Open A1=Released A2=Secret")
  expect outcome(case) == "confidential: Secret"
  expect holds(case).is_empty()
}

test "a page that's marked both ways is confidential, and held" {
  case = case_with("A1=Open A2=Open A2=Secret")
  expect outcome(case) == "confidential: Secret"
  expect holds(case) == ["A1: disputed_page A2"]
}

test "a document that's only partly cleared is held" {
  case = case_with("A1=Open A2=Unsure")
  expect outcome(case) == "uncleared: Unsure"
  expect holds(case) == ["A1: partly_cleared A2"]
}

test "a stronger marking in its field settles a clearance" {
  case = case_with("A1=Open A2=Privileged {each("", "A2=Open", "A2=Released")}")
  expect outcome(case) == "uncleared: Privileged"
  expect holds(case).is_empty()
}

test "a field's strongest clearance is the one that has to be overruled" {
  weak = Marking { field: "Access", name: "Glanced", meaning: :cleared, rank: 8 }
  var case = case_with("A1=Released A2=Released A2=Unsure")
  case.marks.push(Mark { stamp: stamp("A2"), marking: weak })
  expect outcome(case) == "uncleared: Unsure"

  case.marks.append(case_with("A1=Open").marks)
  expect outcome(case) == "cleared: Open Released"
}

test "a rescan keeps its page's markings, and an insert borrows none" {
  expect outcome(Case { ..case_with("A2=Secret"), rescans: scans("A2") }) == "confidential: Secret"
  case = Case { ..case_with("A1=Open A2=Open"), inserts: scans("A1.1") }
  expect outcome(case) == "uncleared: "
  expect holds(case) == ["A1: partly_cleared A1.1"]
}

test "a marking on a missing page holds the document, which then isn't cleared" {
  case = case_with("A1=Open A2=Open {each("A0", "A1.5", "A3")}=Secret")
  expect outcome(case) == "uncleared: "
  expect holds(case) == ["A1: unknown_page {case.marks[2].stamp}"]
}
