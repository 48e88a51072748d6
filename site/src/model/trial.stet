// What one year makes of a plan, as the odds count it.
import ./bill { Quote }
import ./calendar { last_day }
import ./diary { Diary }
import ./ending { Kind, kind_of }
import ./job { Job }
import ./weather { Year }

// The bounds are more than the dials can reach, and show that no total of sixty overflows.
pub data Trial { kind: Kind, quote: Quote<Int> }
  where 0 <= quote.days <= 1_000_000 and 0 <= quote.pounds <= 1_000_000_000

// Whether these are the kind, days and cost that a card would give from that diary.
pub spec fn Trial.sums_up(self, diary: Diary) -> Bool {
  @kind == kind_of(diary) and @quote == bill.quote(diary)
}

pub fn Trial.new(job: Job, year: Year) -> Trial {
  claim never panics
  claim if Diary(job, year) returns whole { result.sums_up(whole) }
  claim result.kind == ending.kind(job, year)

  diary = Diary(job, year)
  proof no_bill_is_out_of_bounds(diary)
  Trial { kind: ending.kind(job, year), quote: bill.quote(diary) }
}

proof fn no_bill_is_out_of_bounds(diary: Diary) {
  claim if bill.total(diary) returns total {
    0 <= total.days() <= 1_000_000 and 0 <= total.cost() <= 1_000_000_000
  }

  prove diary.totals().is_within(last_day + 1)
  prove 0 <= diary.job.days_to_lay() <= 480
}
