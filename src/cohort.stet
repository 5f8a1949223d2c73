// Reads the office's file, which has one program's policy and its students.
import json { Json }
import ./policy { Policy }
import ./records { Student, are_distinct }

pub type Students = List<Student>
  where are_distinct(it.map(student => student.id)), "has two students with the same id"

pub data Cohort { policy: Policy, students: Students }
Cohort is Json

// An unknown field is refused, since skipping a misspelled "appeal" could cost a student their aid.
pub fn parse(source: [u8]) -> Cohort { json.decode_strict<Cohort>(source) }
