// The grades that a course can end with.
import ./units { Gpa }

// A grade with a value is a letter grade. The others are left out of the GPA.
pub table Grade | symbol: Str | value: Gpa? | is_passing: Bool {
  a_plus        | "A+"        | 4.0         | true
  a             | "A"         | 4.0         | true
  a_minus       | "A-"        | 3.7         | true
  b_plus        | "B+"        | 3.3         | true
  b             | "B"         | 3.0         | true
  b_minus       | "B-"        | 2.7         | true
  c_plus        | "C+"        | 2.3         | true
  c             | "C"         | 2.0         | true
  c_minus       | "C-"        | 1.7         | true
  d_plus        | "D+"        | 1.3         | true
  d             | "D"         | 1.0         | true
  d_minus       | "D-"        | 0.7         | true
  f             | "F"         | 0.0         | false
  pass          | "P"         | none        | true
  no_pass       | "NP"        | none        | false
  withdrawn     | "W"         | none        | false
  incomplete    | "I"         | none        | false
}

pub Grade is Shown {
  fn text(self) -> Text { @symbol }
}

pub Grade is FromText {
  misfit = "must be a grade from A+ to D-, or F, P, NP, W or I"

  fn read(text: Str) -> Grade? { Grade.all.first_where(grade => grade.symbol == text) }
}
