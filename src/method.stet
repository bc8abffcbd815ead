// Chooses between visiting every arrangement and sampling, and does the one that's chosen.
import ./batches { Plan }
import ./exact
import ./extremes { has_true_hits }
import ./numbering
import ./sampling
import ./shuffles { RecipeCount }
import ./study { Study }
import ./tally { Tally }
import ./threads { ThreadCount }

// This takes in twelve tasters with three recipes, who have 2.2 billion arrangements.
const max_exact_by_default = 10_000_000_000
const default_samples = 1_000_000

pub type Count = Int where it >= 1, "must be at least 1"
pub type Method = exact(arrangements: Count) | sampled(samples: Count, seed: Int)

// What the user asked for.
pub type Request = automatic | exact | samples(Count)

pub data TooManyArrangements {}

// `arrangements` is none if there are too many to number.
pub fn choose(request: Request, arrangements: Count?, seed: Int) -> Method {
  // An exact method covers all of the arrangements, and asking for one never gets an estimate.
  claim if succeeds and result is :exact(covered) { arrangements == covered }
  claim if request is :exact {
    if arrangements is none { fails } else { succeeds and result is :exact(_) }
  }

  claim if request is :samples(samples) { succeeds and result == :sampled(samples, seed) }

  // Left to itself, it's exact up to ten billion arrangements, and draws a million samples above.
  claim if request is :automatic {
    succeeds
      and if arrangements is some(all) and all <= 10_000_000_000 {
        result is :exact(_)
      } else {
        result == :sampled(1_000_000, seed)
      }
  }

  match request {
    :exact => :exact(arrangements else fail TooManyArrangements {})
    :samples(samples) => :sampled(samples, seed)
    :automatic => if arrangements is some(all) and all <= max_exact_by_default {
      :exact(all)
    } else {
      :sampled(default_samples, seed)
    }
  }
}

// How many arrangements or samples a p-value is out of.
pub spec fn Method.size(self) -> Int {
  match self {
    :exact(count) | :sampled(count, _) => count
  }
}

pub fn Method.count(self, study: Study, thread_count: ThreadCount) -> Tally {
  proved require if self is :exact(all) {
    all == numbering.total(study.taster_count, study.recipe_count)
  }

  // Each arrangement or sample is visited once, so they're as many as a p-value is out of.
  claim result.covers(0, @size())

  // For these panels it's all done in integers, and an exact answer's counts are proved too.
  claim if self is :exact(all) and (study.taster_count == 1 or all < 1000) {
    has_true_hits(result, study, 0, all)
  }

  match self {
    :exact(arrangements) => exact.count(study, arrangements, thread_count)
    :sampled(samples, seed) => count_samples(study, samples, seed, thread_count)
  }
}

fn count_samples(study: Study, samples: Count, seed: Int, thread_count: ThreadCount) -> Tally {
  claim result.covers(0, samples)

  // Making a plan looks at every pair of attributes, which doesn't pay for a few samples.
  if RecipeCount.of(study.recipe_count) is some(recipes) and samples >= study.attributes.size {
    plan = Plan.new(study, recipes)
    return threads.count_in_ranges(
      samples,
      min(thread_count, samples.ceil_div(shuffles.lanes)),
      (start, end) => plan.count(study, seed, start, end),
    )
  }

  threads.count_in_ranges(
    samples,
    thread_count,
    (start, end) => sampling.count(study, seed, start, end),
  )
}
