// These tests run the real main on a simulated machine.
import server/scenarios { CommandResult, run_command, start_command }

const office: Str = embed "../../examples/office.json"
const office_report: Str = embed "../../examples/office.txt"

fn with_tool(scene: fn()) {
  scenarios.run(main, autostart: false, files: [("office.json", office)], scene)
}

// The input for the usual policy and these students. In all of these helpers, a name is written as
// in JSON, and `more` is any further fields.
fn records_of(students: [Text]) -> Text {
  object([
    `"policy": {"min_gpa": 2, "min_completion": 67, "program_credits": 120, "credit_limit": 180}`,
    list_field("students", students),
  ])
}

fn student_with(id: Str, terms: [Text], more: [Text] = []) -> Text {
  object([text_field("id", id), list_field("terms", terms)] + more)
}

fn term_named(name: Str, courses: [Text], more: [Text] = []) -> Text {
  object([text_field("name", name), list_field("courses", courses)] + more)
}

fn graded(course: Str, credits: Int, grade: Str) -> Text {
  object([text_field("course", course), "\"credits\": {credits}", text_field("grade", grade)])
}

// A transfer or a retake.
fn ungraded(course: Str, credits: Int) -> Text {
  object([text_field("course", course), "\"credits\": {credits}"])
}

fn object(fields: [Text]) -> Text { `{` + fields.join(", ") + `}` }
fn text_field(key: Str, text: Str) -> Text { "\"{key}\": \"{text}\"" }
fn list_field(key: Str, items: [Text]) -> Text { "\"{key}\": [{items.join(", ")}]" }

test "the example is reported, from a file or standard input" with scenarios {
  with_tool(() => {
    expect run_command("office.json") == CommandResult { stdout: office_report }
    expect run_command("", input: office) == CommandResult { stdout: office_report }
    expect run_command("-", input: office) == CommandResult { stdout: office_report }
  })
}

test "a mistake in a later record exits with 1, and nobody is reported" with scenarios {
  with_tool(() => {
    expect run_command("", input: office.replace(`"bo"`, `""`)) == CommandResult {
      exit_code: 1,
      stderr: "aid-standing: \"students[1].id\": can't be blank\n",
    }

    term = `"Fall 2026", `
    stray = office.replace(term, term + `"resolved": [{"course": "ART", "grade": "A"}],`)
    expect run_command("", input: stray) == CommandResult {
      exit_code: 1,
      stderr: "aid-standing: student bo: term \"Fall 2026\" resolves ART, "
        + "which has no open incomplete\n",
    }
  })
}

test "a course that's listed twice in a term is refused, in any order" with scenarios {
  var rows: List<Text> = [
    `{"course": "ENG", "credits": 6, "grade": "C"}`,
    `{"course": "MATH 101", "credits": 3, "grade": "F"}`,
    `{"course": "math101", "credits": 3, "grade": "B"}`,
  ]
  rows.swap(0, each(0..3))
  rows.swap(1, each(1..3))
  input = records_of([student_with("s0", []), student_with("s1", [term_named("Fall", rows)])])

  with_tool(() => {
    ended = run_command("", input: input)
    expect (ended.exit_code, ended.stdout) == (1, "")
    expect ended.stderr.replace(`"MATH 101"`, "math101")
      == "aid-standing: student s1: term Fall lists math101 twice with credits\n"
  })
}

test "two transfers of one course in a term exit with 1, and are called transfers" with scenarios {
  (names, named): (List<Text>, Str) = each(
    (["ELECTIVE", "ELECTIVE", "ELECTIVE"], "ELECTIVE"),
    (["ELECTIVE", "elective "], `"elective "`),
  )
  transfers = list_field("transfers", names.map(course => ungraded(course, 3)))
  input =
    records_of([student_with("ann", [term_named("Fall", [graded("ART", 3, "A")], [transfers])])])

  with_tool(() => {
    expect run_command("", input: input) == CommandResult {
      exit_code: 1,
      stderr: "aid-standing: student ann: term Fall has two transfers of {named} with credits\n",
    }
  })
}

test "a duplicate id exits with 1 and is named, whatever its spacing" with scenarios {
  (second, shown) = each(("ann ", `"ann "`), ("ann", "ann"), (`ann\u200b`, "\"ann\u{200b}\""))
  input = records_of([
    student_with("ann", [term_named("Fall", [graded("ART", 12, "F")])]),
    student_with(second, [term_named("Spring", [graded("BIO", 12, "F")])]),
  ])

  with_tool(() => {
    expect run_command("", input: input) == CommandResult {
      exit_code: 1,
      stderr: "aid-standing: \"students\": has two students with the same id, ann and {shown}\n",
    }
  })
}

test "a duplicate term exits with 1 and is named, whatever its spacing" with scenarios {
  (second, shown) = each(("Fall ", `"Fall "`), ("Fall", "Fall"), (`Fall\u0000`, `"Fall\x00"`))
  art = graded("ART", 12, "A")
  input = records_of([
    student_with("ann", []),
    student_with("bo", [term_named("Fall", [art]), term_named(second, [art])]),
  ])

  with_tool(() => {
    expect run_command("", input: input) == CommandResult {
      exit_code: 1,
      stderr: "aid-standing: \"students[1]\": student bo has two terms with the same name, "
        + "Fall and {shown}\n",
    }
  })
}

test "ids and term names that differ in case aren't duplicates" with scenarios {
  terms = [
    term_named("Fall", [graded("ART", 12, "A")]),
    term_named("fall", [graded("BIO", 12, "A")]),
  ]
  input = records_of([student_with("ann", terms), student_with("Ann", terms)])
  with_tool(() => {
    ended = run_command("", input: input)
    expect (ended.exit_code, ended.stdout.count("nn: good standing")) == (0, 2)
  })
}

test "retakes that aren't allowed exit with 1, naming the student and the course" with scenarios {
  (load, courses, message) = each(
    ("6", "ENG", "next_retakes lists ENG, which has a pass or a transfer"),
    ("6", "DANCE", "next_retakes lists DANCE, which has no F with credits"),
    ("6", "GYM", "next_retakes lists GYM, which has no F with credits"),
    ("6", "ART art", "next_retakes lists art twice"),
    ("5", "ART BIO", "next_retakes add up to more than next_load"),
    ("null", "ART BIO", "next_retakes need a next_load"),
  )
  fall = term_named("Fall", [
    graded("ART", 3, "F"),
    graded("BIO", 3, "F"),
    graded("ENG", 9, "C"),
    graded("GYM", 6, "W"),
  ])
  retakes = list_field("next_retakes", courses.words().map(course => ungraded(course, 3)))
  input = records_of([
    student_with("s0", []),
    student_with("s1", [fall], ["\"next_load\": {load}", retakes]),
  ])

  with_tool(() => {
    expect run_command("", input: input)
      == CommandResult { exit_code: 1, stderr: "aid-standing: student s1: {message}\n" }
  })
}

test "a retake of a course with an open incomplete exits with 1" with scenarios {
  terms = [
    term_named("Fall", [graded("ART", 3, "F")]),
    term_named("Spring", [graded("ART", 3, "I")]),
  ]
  retakes = list_field("next_retakes", [ungraded("ART", 3)])
  input = records_of([student_with("s", terms, [`"next_load": 3`, retakes])])
  with_tool(() => {
    expect run_command("", input: input) == CommandResult {
      exit_code: 1,
      stderr: "aid-standing: student s: next_retakes lists ART, which has an open incomplete\n",
    }
  })
}

test "a bad value is named before duplicate terms, and those before duplicate ids" with scenarios {
  art = graded("ART", 3, "B")
  students = [
    student_with("ann", [term_named("Fall", [art, art])]),
    student_with("a nn", []),
    student_with("bo", [term_named("Fall 2026", []), term_named("Fall2026", [])]),
    student_with("cy", [term_named("Fall", [graded("ART", 3, "E")])]),
  ]
  (count, path, reason) = each(
    (
      4,
      "students[3].terms[0].courses[0].grade",
      "must be a grade from A+ to D-, or F, P, NP, W or I",
    ),
    (3, "students[2]", `student bo has two terms with the same name, "Fall 2026" and Fall2026`),
    (2, "students", `has two students with the same id, ann and "a nn"`),
  )
  with_tool(() => {
    expect run_command("", input: records_of(students[..count]))
      == CommandResult { exit_code: 1, stderr: "aid-standing: \"{path}\": {reason}\n" }
  })
}

test "an accent that's typed in two ways gives two students" with scenarios {
  input = records_of([student_with(`ren\u00e9`, []), student_with(`rene\u0301`, [])])
  with_tool(() => {
    ended = run_command("", input: input)
    expect (ended.exit_code, ended.stdout.count(": good standing")) == (0, 2)
  })
}

test "a file with no students prints nothing" with scenarios {
  with_tool(() => {
    expect run_command("", input: records_of([])) == CommandResult {}
  })
}

test "a recovery limit that's out of range exits with 1" with scenarios {
  limits = each(`1.99, "max_terms": 4`, `3, "max_terms": 0`, `3, "max_terms": 21`)
  with_tool(() => {
    ended = run_command("", input: office.replace(`3.0, "max_terms": 4`, limits))
    expect (ended.exit_code, ended.stdout) == (1, "")
    expect ended.stderr.contains("recovery.max_")
  })
}

test "a missing file exits with 2, and --help explains the command" with scenarios {
  with_tool(() => {
    expect run_command("x")
      == CommandResult { exit_code: 2, stderr: "aid-standing: \"x\": no such file or folder\n" }
    expect run_command("--help").stdout.contains("usage")
  })
}

test "a reader that goes away ends the tool with 141" with scenarios {
  with_tool(() => {
    process = start_command("office.json")
    process.close_output()
    expect process.wait_for_exit(1m) == 141
  })
}
