// Replays a student's terms, and reviews each on what was known when it ended.
import ./entries { are_totals_of }
import ./policy { Policy }
import ./posting { can_post, record_of }
import ./records { Term }
import ./review { TermReview, review_term }
import ./standing { Standing }
import ./standing_runs
import ./term_rows { post }
import ./transcript { Transcript }

// A review of each term, and the transcript as the last one left it.
pub data History { reviews: List<TermReview>, transcript: Transcript }

pub fn standing_after(reviews: [TermReview]) -> Standing { reviews.last()?.after else :good }

// Whether each term starts where the one before it ended.
pub spec fn is_history(reviews: [TermReview]) -> Bool {
  every at in 0..reviews.size {
    reviews[at].follows(if at == 0 { :good } else { reviews[at - 1].after })
  }
}

// Whether these are the reviews of the terms that were given, one for each and in order.
pub spec fn is_replay(reviews: [TermReview], policy: Policy, terms: [Term]) -> Bool {
  reviews.size == terms.size and is_history(reviews) and every at in 0..terms.size {
    reviews[at].is_about(terms[at])
      and reviews[at].applies(policy)
      and are_totals_of(reviews[at].overall, record_of(terms[..at + 1]), policy.repeats)
  }
}

pub fn replay(policy: Policy, terms: [Term]) -> History {
  claim succeeds == can_post(terms)
  claim if succeeds { is_replay(result.reviews, policy, terms) }
  claim if succeeds { result.transcript.entries == record_of(terms) }

  var transcript = Transcript(), reviews = List<TermReview>()
  for at, term in terms {
    invariant transcript.entries == record_of(terms[..at])
    invariant can_post(terms[..at])
    invariant reviews.size == at and is_history(reviews)

    // Each review is of the record as it stood then, whatever has been posted since.
    invariant every done in 0..at {
      reviews[done].is_about(terms[done])
        and reviews[done].applies(policy)
        and are_totals_of(reviews[done].overall, record_of(terms[..done + 1]), policy.repeats)
    }

    post(edit transcript, term)
    overall = transcript.totals(policy.repeats)
    reviews.push(review_term(policy, standing_after(reviews), term, overall))
  }

  History { reviews, transcript }
}
