// The aid office's standards, and whether a student's totals meet them.
import ./repeats { RepeatRule }
import ./totals { Totals }
import ./units { Credits, GivenCredits, Gpa, Load, Percent }

// The most that a proposed recovery plan may ask.
pub data RecoveryLimits { max_gpa: Gpa, max_terms: Int where 1 <= it <= 20 }

pub data Policy {
  min_gpa: Gpa,
  min_completion: Percent,
  program_credits: GivenCredits,  // What a student has to earn to finish.
  credit_limit: GivenCredits,     // The ceiling on attempted credits.
  repeats: RepeatRule = :latest,
  usual_load: Load = 12,             // For a student whose next load isn't known.
  recovery: RecoveryLimits? = none,  // With none, no plan is proposed.
}
  where program_credits <= credit_limit, "credit_limit can't be less than program_credits",
    min_gpa <= (recovery?.max_gpa else min_gpa), "recovery.max_gpa can't be less than min_gpa"

pub type Standard = gpa | completion | credit_limit

// What each standard asks, in exact arithmetic.
pub spec fn Policy.is_reached(self, standard: Standard, totals: Totals) -> Bool {
  match standard {
    :gpa => totals.reaches_gpa(@min_gpa.units)
    :completion => totals.reaches_completion(@min_completion)
    :credit_limit => @shortest_finish(totals) <= @credit_limit.units
  }
}

// The same, after more new credits with letter grades. All three figures are in hundredths.
pub spec fn Policy.is_reached_after(
  self,
  standard: Standard,
  totals: Totals,
  more: Int,
  gpa: Int,
  passed: Int,
) -> Bool {
  attempted = totals.attempted.units + more
  earned = totals.earned.units + passed
  to_go = max(@program_credits.units - earned - totals.pending.units, 0)
  match standard {
    :gpa => totals.points.units + gpa * more >= @min_gpa.units * (totals.graded.units + more)
    :completion => earned * 100 * 100 >= @min_completion.units * attempted
    :credit_limit => attempted + to_go <= @credit_limit.units
  }
}

pub spec fn Policy.is_satisfied_by(self, totals: Totals) -> Bool {
  @is_reached(:gpa, totals)
    and @is_reached(:completion, totals)
    and @is_reached(:credit_limit, totals)
}

// The fewest attempted credits, in hundredths, that a student could finish with. That's the
// program's credits and those that can no longer be earned, or what's been attempted if it's more.
pub spec fn Policy.shortest_finish(self, totals: Totals) -> Int {
  lost = totals.attempted.units - totals.earned.units - totals.pending.units
  max(@program_credits.units + lost, totals.attempted.units)
}

pub fn Policy.meets(self, standard: Standard, totals: Totals) -> Bool {
  claim result == @is_reached(standard, totals)

  match standard {
    :gpa => totals.meets_gpa(@min_gpa)
    :completion => totals.meets_completion(@min_completion)
    :credit_limit => @can_finish(totals)
  }
}

pub fn Policy.shortfalls(self, totals: Totals) -> List<Standard> {
  claim every standard: Standard { result.has(standard) == not @is_reached(standard, totals) }
  claim result.is_empty() == @is_satisfied_by(totals)

  Standard.all.filter(standard => not @meets(standard, totals))
}

// The fewest credits that the student has yet to attempt. An open incomplete can still be passed
// without another attempt.
pub fn Policy.credits_to_go(self, totals: Totals) -> Credits {
  max(@program_credits - totals.earned - totals.pending, 0)
}

// How many more credits can be attempted without being earned, and still leave room to finish.
pub fn Policy.spare_credits(self, totals: Totals) -> Credits {
  @credit_limit - totals.attempted - @credits_to_go(totals)
}

// Whether passing every open incomplete and `more` new credits would finish within the limit.
pub spec fn Policy.finishes_with(self, totals: Totals, more: Credits) -> Bool {
  more >= 0
    and totals.earned + totals.pending + more >= @program_credits
    and totals.attempted + more <= @credit_limit
}

pub fn Policy.can_finish(self, totals: Totals) -> Bool {
  claim result == any more: Credits { @finishes_with(totals, more) }

  prove @finishes_with(totals, @credits_to_go(totals)) == (@spare_credits(totals) >= 0)
  @spare_credits(totals) >= 0
}
