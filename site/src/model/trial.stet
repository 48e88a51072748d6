// What one year makes of a plan, as the odds count it.
import ./bill { Quote }
import ./calendar { last_day, new_year }
import ./diary { Diary }
import ./entry { Entry }
import ./job { Job }
import ./starts
import ./weather { Year }

// A year is the first of these that fits. All but the last are bad years.
pub table Kind | label: Str {
  frosted      | "frosted"
  not_hard     | "not hard"
  late         | "late"
  good         | "good"
}

pub spec fn kind_of(diary: Diary) -> Kind {
  if diary.entries.sum(Entry.damaged_count) > 0 { return :frosted }
  is_hard = every course in diary.entries[last_day].courses { course.stage is :hard }
  if not (diary.is_built_by(last_day) and is_hard) { return :not_hard }
  if diary.is_built_by(new_year - 1) { :good } else { :late }
}

pub fn kind(job: Job, year: Year) -> Kind {
  claim never panics
  claim if Diary(job, year) returns whole { result == kind_of(whole) }

  match starts.ending(job, year) {
    :frosted => :frosted
    :spared(_, false) => :not_hard
    :spared(false, true) => :late
    :spared(true, true) => :good
  }
}

// The bounds are more than the dials can reach, and show that no total of sixty overflows.
pub data Trial { kind: Kind, days: Int, cost: Quote }
  where 0 <= days <= 1_000_000 and 0 <= cost.pounds <= 1_000_000_000

// Whether these are the kind, days and cost that a card would give from that diary.
pub spec fn Trial.sums_up(self, diary: Diary) -> Bool {
  @kind == kind_of(diary) and @days == bill.total(diary).days() and @cost == bill.quote(diary)
}

pub fn Trial.new(job: Job, year: Year) -> Trial {
  claim never panics
  claim if Diary(job, year) returns whole { result.sums_up(whole) }
  claim result.kind == kind(job, year)

  diary = Diary(job, year)
  proof no_bill_is_out_of_bounds(diary)
  Trial { kind: kind(job, year), days: bill.total(diary).days(), cost: bill.quote(diary) }
}

proof fn no_bill_is_out_of_bounds(diary: Diary) {
  claim if bill.total(diary) returns total {
    0 <= total.days() <= 1_000_000 and 0 <= total.cost() <= 1_000_000_000
  }

  prove diary.totals().is_within(last_day + 1)
  prove 0 <= diary.job.days_to_lay() <= 480
}
