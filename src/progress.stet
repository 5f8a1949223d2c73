// The library's main call, which turns a student's record into a standing. It uses no ports.
import ./history { TermReview, replay, standing_after }
import ./needs { Needs }
import ./policy { Policy }
import ./records { Student }
import ./standing { Standing }
import ./totals { Totals }
import ./units { Credits }

pub data Assessment {
  id: Text,
  terms: List<TermReview>,
  standing: Standing,  // This decides next term's aid.
  credits_to_go: Credits,
  spare_credits: Credits,  // How many can go unearned. It's negative if finishing is impossible.
  next_term: Needs,
}

pub fn assess(policy: Policy, student: Student) -> Assessment {
  terms = replay(policy, student.terms)
  overall = terms.last()?.overall else Totals {}
  Assessment {
    id: student.id,
    standing: standing_after(terms),
    terms,
    credits_to_go: policy.credits_to_go(overall),
    spare_credits: policy.spare_credits(overall),
    next_term: needs.next_term(policy, overall, student.next_load),
  }
}
