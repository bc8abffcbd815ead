// Tests a panel. The steps are the same for the whole of it and for its pairs.
import ./arrangement
import ./findings { Alpha, Finding, Verdict }
import ./method { Count, Method, Request }
import ./numbering
import ./panel { Panel }
import ./scope { Scope }
import ./study { Study }
import ./threads { ThreadCount }

pub data Settings { request: Request, seed: Int, alpha: Alpha, thread_count: ThreadCount }

pub data Results {
  scope: Scope,
  method: Method,
  alpha: Alpha,
  found: List<List<Finding>>,  // for each of the scope's tests, with the strongest attribute first
}

pub fn Results.count(self, verdict: Verdict) -> Int {
  @found.sum(own => own.count(finding => finding.verdict == verdict))
}

pub fn analyze(panel: Panel, scope: Scope, settings: Settings) -> Results {
  // Each test's findings come from its own study, and allow for all the tests.
  claim if succeeds {
    result.scope == scope and result.alpha == settings.alpha and result.allow_for_every_test()
  }

  claim if succeeds {
    every number, own in result.found {
      own == findings_of(scope.study(panel, number), result.method, settings, scope.test_count())
    }
  }

  // The method is the one that was asked for, and a small panel is never sampled unasked.
  spec total = numbering.total(panel.tasters.size, scope.recipe_count(panel))
  claim if succeeds {
    if settings.request is :samples(samples) {
      result.method == :sampled(samples, settings.seed)
    } else if settings.request is :exact or total <= 10_000_000_000 {
      result.method is :exact(_)
    }
  }

  // An exact answer's p-values are out of all the arrangements.
  claim if succeeds and result.method is :exact(all) { all == total }

  // No scores are counted but the panel's own.
  claim before Study.new(source) { source.is_from(panel) }

  first = check_sizes(panel, scope)
  arrangements = arrangement.count(first.taster_count, first.recipe_count)
  chosen = method.choose(settings.request, arrangements, settings.seed)

  // The other studies are made again, since together they may be far larger than the panel.
  test_count = scope.test_count()
  var found: List<List<Finding>> = [findings_of(first, chosen, settings, test_count)]
  for number in 1..test_count {
    found.push(findings_of(scope.study(panel, number), chosen, settings, test_count))
  }

  Results { scope, method: chosen, alpha: settings.alpha, found }
}

// Fails if any test's totals wouldn't fit, so that nobody waits for counts that won't be printed.
// Returns the first test's study, so that a whole panel's is only made once.
fn check_sizes(panel: Panel, scope: Scope) -> Study {
  claim before Study.new(source) { source.is_from(panel) }

  first = scope.study(panel, 0)
  for number in 1..scope.test_count() { _ = scope.study(panel, number) }
  first
}

fn findings_of(
  study: Study,
  method: Method,
  settings: Settings,
  test_count: Count,
) -> List<Finding> {
  proved require if method is :exact(all) {
    all == numbering.total(study.taster_count, study.recipe_count)
  }

  // They're from the study's own counts, and each arrangement or sample was visited once.
  claim before findings.list(shown, used, figures, alpha, sharing) {
    last Method.count(how, counted, _) returned tally
      and (identical(counted, study) and identical(shown, study) and identical(figures, tally))
      and (how == method and used == method and figures.covers(0, method.size()))
      and (alpha == settings.alpha and sharing == test_count)
  }

  claim last findings.list returned listed and result == listed
  claim allows_for(result, method, settings.alpha, test_count)

  tally = method.count(study, settings.thread_count)
  findings.list(study, method, tally, settings.alpha, test_count)
}

pub spec fn Results.allow_for_every_test(self) -> Bool {
  @found.size == @scope.test_count()
    and every own in @found { allows_for(own, @method, @alpha, @found.size) }
}

// Does each yes have an adjusted p-value that, times the number of tests, is at most alpha?
spec fn allows_for(found: [Finding], method: Method, alpha: Alpha, test_count: Int) -> Bool {
  real = Int(method is :sampled(_, _))  // An estimate counts the real arrangement too.
  every finding in found {
    if finding.verdict == :yes {
      (finding.adjusted + real) * test_count * 1_000_000_000 <= alpha.units * (method.size() + real)
    }
  }
}
