import random
import ./names { Name }
import ./records { Retake, Term }
import ./samples { draw_padding, resolving, term_of, transfers_of, usual }
import ./standing { Plan }

const sample = `{"policy": {"min_gpa": 2.0, "min_completion": 67,`
  + `"program_credits": 120, "credit_limit": 180, "repeats": "highest"}, "students": [`
  + `{"id": "ann", "next_load": 7.5, "terms": [`
  + `{"name": "one", "appeal": {"approved": false},`
  + `"courses": [{"course": "A", "credits": 3, "grade": "I"}]},`
  + `{"name": "two", "resolved": [{"course": "A", "grade": "B-"}],`
  + `"transfers": [{"course": "T", "credits": 2.67}],`
  + `"appeal": {"approved": true, "plan": {"min_gpa": 2.5, "min_completion": 75, "terms": 2}}}]},`
  + `{"id": "bo", "terms": []}]}`

// The message for the sample with one piece replaced.
fn refusal(piece: Str, replacement: Str) -> Text {
  _ = parse(sample.replace(piece, replacement)) catch e { return "{e}" }
  "accepted"
}

test "every part of a record is read" {
  first = Term { ..term_of("one", [("A", :incomplete)]), appeal: :denied }
  second = Term {
    ..resolving("two", "A", :b_minus),
    appeal: :approved(Plan { min_gpa: 2.5, min_completion: 75, terms: 2 }),
    transfers: transfers_of([("T", 2.67)]),
  }

  expect parse(sample) == Cohort {
    policy: Policy { ..usual, repeats: :highest },
    students: [
      Student { id: "ann", terms: [first, second], next_load: 7.5 },
      Student { id: "bo", terms: [] },
    ],
  }
}

test "each grade is read from its usual symbol" {
  symbols = "A+ A A- B+ B B- C+ C C- D+ D D- F P NP W I".words().list()
  names = "a_plus a a_minus b_plus b b_minus c_plus c c_minus d_plus d d_minus f "
    + "pass no_pass withdrawn incomplete"
  at = each(0..symbols.size)
  given = parse(sample.replace(`"I"`, "\"{symbols[at]}\""))
  expect given.students[0].terms[0].courses[0].grade.name == names.words().list()[at]
}

test "an appeal can be approved with no plan" {
  expect parse(sample.replace("false", "true")).students[0].terms[0].appeal == :approved(none)
}

test "what's left out gets the default that README.md gives" {
  given = parse(sample.replace(`, "repeats": "highest"`, "").replace(`, "terms": 2`, ""))
  expect given.policy.repeats == :latest and given.policy.usual_load == 12
  expect given.students[0].terms[1].appeal
    == :approved(Plan { min_gpa: 2.5, min_completion: 75, min_credits: 0, terms: none })
}

test "a number that's out of range is refused, and never rounded" {
  expect refusal("2.0", "4.5") == `"policy.min_gpa": must be 0 to 4`
  expect refusal("67,", "66.667,").ends_with("must have at most 2 digits after the point")
  expect refusal(": 3,", ": -3,").ends_with(`courses[0].credits": must be 0 to 10000`)
  expect refusal(": 3,", ": 1e30,").ends_with(`courses[0].credits": is out of range`)
  expect refusal("7.5", "0") == `"students[0].next_load": must be more than 0`
  expect refusal(`"terms": 2`, `"terms": 0`).ends_with(`plan.terms": must be at least 1`)
}

test "a record that contradicts itself is refused" {
  expect refusal("180", "119") == `"policy": credit_limit can't be less than program_credits`
  expect refusal("two", "one")
    == `"students[0]": student ann has two terms with the same name, one and one`
  expect refusal("bo", "ann") == `"students": has two students with the same id, ann and ann`
  expect refusal("true", "false").ends_with("can't have a plan unless it's approved")
  expect refusal("B-", "I").ends_with("must be a final grade")
}

test "a caller is given the path of a duplicate" {
  expect parse(sample.replace("two", "one")) fails json.Error { path: "students[0]", .. }
  expect parse(sample.replace("bo", "ann")) fails json.Error { path: "students", .. }
}

test "ids or term names are refused just when two were alike before they were padded" {
  plain: List<Name> = ["ann", "Ann", "nan", "an", "a-nn", "ánn", "Fall2026", "Fall2027"]
  var refused = 0
  for seed in 0..500 {
    var rng = random.new(seed)
    drawn = List.filled_by(seed % 6, _ => plain[rng.below(plain.size)])
    quoted = drawn.map(name => json.quote(draw_padding(edit rng, name)))
    as_ids = quoted.map(id => `{"terms": [], "id": ` + id + `},`).join("")
    as_terms = quoted.map(name => `{"name": ` + name + `}`).join(",")
    for_ids = refusal(`{"id": "ann"`, as_ids + `{"id": "cy"`)
    for_terms = refusal("[]", "[{as_terms}]")
    if Set.of(drawn).size == drawn.size {
      expect (seed, for_ids, for_terms) == (seed, "accepted", "accepted")
    } else {
      expect for_ids.contains("has two students with the same id")
      expect for_terms.contains("student bo has two terms with the same name")
      refused += 1
    }
  }

  expect refused > 100
}

test "an unknown grade or field, or a blank name, is refused" {
  expect refusal("B-", "E").ends_with("must be a grade from A+ to D-, or F, P, NP, W or I")
  expect refusal("appeal", "apeal").contains("apeal isn't allowed here")
  expect refusal("ann", " ") == `"students[0].id": can't be blank`
}

test "an id, a term name or a course with nothing visible is refused as blank" {
  blank = each(`"\u0000"`, `"\u00ad"`, `" \u200e\u009f"`)
  expect refusal(`"ann"`, blank) == `"students[0].id": can't be blank`
  expect refusal(`"one"`, blank) == `"students[0].terms[0].name": can't be blank`
  expect refusal(`"A"`, blank) == `"students[0].terms[0].courses[0].course": can't be blank`
  expect refusal(`"T"`, blank) == `"students[0].terms[1].transfers[0].course": can't be blank`
}

test "a damaged file is read or refused, and never crashes" (position: u16, new_byte: u8?) {
  var source = copy sample.bytes
  at = Int(position) % source.size
  if new_byte is some(byte) { source[at] = byte } else { source.truncate(at) }
  _ = parse(source) catch _ { return }
  expect new_byte is not none
}

test "next term's retakes are read, and must have credits" {
  planned = `"next_retakes": [{"course": "A", "credits": 1.5}], "next_load"`
  expect parse(sample.replace(`"next_load"`, planned)).students[0].next_retakes
    == [Retake { course: "A", credits: 1.5 }]
  expect refusal(`"next_load"`, planned.replace("1.5", "0"))
    == `"students[0].next_retakes[0].credits": must be more than 0`
}

test "a policy's recovery needs both limits, each in its range" {
  (limits, outcome) = each(
    (`"max_gpa": 2, "max_terms": 1`, "accepted"),
    (`"max_gpa": 4, "max_terms": 20`, "accepted"),
    (`"max_gpa": 1.99, "max_terms": 4`, `"policy": recovery.max_gpa can't be less than min_gpa`),
    (`"max_gpa": 4.01, "max_terms": 4`, `"policy.recovery.max_gpa": must be 0 to 4`),
    (`"max_gpa": 3, "max_terms": 0`, `"policy.recovery.max_terms": must be 1 to 20`),
    (`"max_gpa": 3, "max_terms": 21`, `"policy.recovery.max_terms": must be 1 to 20`),
    (`"max_gpa": 3`, `"policy.recovery.max_terms": is needed`),
    (`"max_terms": 4`, `"policy.recovery.max_gpa": is needed`),
  )
  expect refusal(`"repeats"`, `"recovery": {` + limits + `}, "repeats"`) == outcome
}
