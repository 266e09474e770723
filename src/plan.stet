// The answer to a form: its runs of jobs, their machine time, and what they leave untested.
import ./cover
import ./form { Choice, Combination, Form, Job, Minutes, Pair }
import ./must_run
import ./names { keeps_rules }
import ./rotation { Rotation }
import ./search
import ./selection { Selection }
import ./terms {
  are_all_needed, are_later_runs, has_pairs_to_test, includes_must_runs, is_acceptable, is_built,
  is_must_run_job, is_off, is_permitted, is_possible, is_tested, is_usable, is_valid, jobs_of,
  leaves_no_room, machine_time, must_runs_take_at_least, no_candidate_fits, no_run_would_help,
}

pub type Plan {
  // The answers that this plan is for.
  pub readonly form: Form,
  // The runs that take turns. The first is the list that a single run would have.
  pub readonly runs: List<List<Job>>,
  // Every run's jobs, in order, and their time together. Coverage goes by these.
  pub readonly jobs: List<Job>,
  pub readonly minutes: Int,
  // What the list would be with no allowance, and what it would take.
  pub readonly full_jobs: List<Job>,
  pub readonly full_minutes: Int,
  pub readonly usable: List<Pair>,
  pub readonly untested: List<Pair>,
  // Pairs of values that are on and that nobody forbade, but that the other rules leave no job for.
  pub readonly ruled_out: List<Pair>,
  // The values that are in no job, in the form's order.
  pub readonly off_values: List<Choice>,
  pub readonly impossible_values: List<Choice>,
  pub readonly untested_values: List<Choice>,
  pub readonly invalid_must_runs: List<Combination>,
  // The search for jobs that fit the allowance ran out of steps, so it may have missed some.
  pub readonly was_cut_short: Bool,
}
  claim 1 <= @runs.size <= @form.most_runs and @jobs == jobs_of(@runs)
  // Every job is whole, and has no forbidden pair and no value that's off.
  claim every job in @jobs { is_permitted(@form, job) }
  // Every valid must-run is in every run, and exactly the others are reported.
  claim every run in @runs { is_acceptable(@form, run) }
  claim includes_must_runs(@form, @jobs)
  claim every picks: Combination {
    @invalid_must_runs.has(picks) == (@form.must_runs.has(picks) and not is_valid(@form, picks))
  }
  // The report of what's usable, and of what goes untested, is exact.
  claim every pair: Pair { @usable.has(pair) == is_usable(@form, pair) }
  claim every pair: Pair {
    @untested.has(pair) == (is_usable(@form, pair) and not is_tested(@jobs, pair))
  }
  // No pair is written off as impossible when some job could have tested it.
  claim every pair in @ruled_out { not is_usable(@form, pair) }
  // Nor does one drop out of the coverage unreported, unless it has a value that's off.
  claim every pair: Pair {
    if @form.offers(pair.first) and @form.offers(pair.second) {
      if is_off(@form, pair.first) or is_off(@form, pair.second) {
        not (@usable.has(pair) or @ruled_out.has(pair))
      } else {
        @usable.has(pair) or @form.forbidden.has(pair) or @ruled_out.has(pair)
      }
    }
  }
  // Every value that's off is reported as that, and isn't built.
  claim every choice: Choice { @off_values.has(choice) == is_off(@form, choice) }
  claim every choice in @off_values { not is_built(@jobs, choice) }
  // Any other is impossible if no permitted job could have it, and untested if it's just left out.
  claim every choice: Choice {
    @impossible_values.has(choice)
      == (has_pairs_to_test(@form)
        and @form.offers(choice)
        and not is_off(@form, choice)
        and not is_possible(@form, choice))
  }
  claim every choice: Choice {
    @untested_values.has(choice)
      == (has_pairs_to_test(@form) and is_possible(@form, choice) and not is_built(@jobs, choice))
  }
  claim @minutes == machine_time(@form, @jobs)
  // A run that's over its allowance is the only one, and would lose a must-run if any job were
  // dropped. Unless the search was cut short, no other list that has the must-runs is quicker.
  claim every run in @runs {
    if @form.allowance is some(allowance) and machine_time(@form, run) > allowance {
      @runs.size == 1
        and are_all_needed(@form, run)
        and (@was_cut_short or must_runs_take_at_least(@form, machine_time(@form, run)))
    }
  }
  // Each later run fits the allowance, tests a new pair, and has no job that's of no use. Nor
  // could it test more by one changed value in a must-run's job.
  claim if @form.allowance is some(allowance) {
    are_later_runs(@form, @runs, allowance)
  } else {
    @runs.size == 1
  }
  // No job of the full list that tests a new pair fits in the time that the first run leaves.
  claim if @form.allowance is some(allowance) {
    no_candidate_fits(@form, @runs[0], @full_jobs, allowance - machine_time(@form, @runs[0]))
  }
  // Unless the search was cut short, no permitted job that tests a new pair fits in the time that
  // any run leaves, and the rotation only ends early if no other run could test a new pair.
  claim if @form.allowance is some(allowance) and not @was_cut_short {
    leaves_no_room(@form, @runs, allowance)
      and (@runs.size == @form.most_runs or no_run_would_help(@form, @jobs, allowance))
  }
  // The time that's quoted for full coverage is that of a list which has it.
  claim @full_minutes == machine_time(@form, @full_jobs) and is_acceptable(@form, @full_jobs)
  claim every pair in @usable { is_tested(@full_jobs, pair) }
  // Only an allowance that's too small leaves a pair untested.
  claim @untested.is_empty() or (@form.allowance is some(allowance) and allowance < @full_minutes)
  claim (@runs == [@full_jobs] and @jobs == @full_jobs)
    or (@form.allowance is some(allowance) and allowance < @full_minutes)

// This uses no clock and no outside randomness, so the same answers give the same plan.
pub fn Plan.new(form: Form, search_steps: Size = selection.search_steps) -> Plan uses nothing {
  claim result.form == form
  claim result.full_jobs == full_list(with_allowance(form, none))

  full = full_list(with_allowance(form, none))
  full_minutes = form.total_minutes(full)
  pairs = cover.all_pairs(form)
  usable = pairs.filter(pair => cover.any_tests(full, pair))
  Rotation { runs, jobs, was_cut_short } = if form.allowance is some(allowance)
      and allowance < full_minutes {
    first = selection.fit(form, full, allowance, search_steps)
    rotation.starting_with(form, first, usable, full, allowance, search_steps)
  } else {
    rotation.of_one(Selection { jobs: full })
  }

  proof pairs_stand_for_values(form, full, usable)
  choices = cover.all_choices(form)
  values = if usable.is_empty() {
    List<Choice>()
  } else {
    choices.filter(choice => form.is_on(choice))
  }

  missing = values.filter(choice => not cover.any_builds(jobs, choice))
  Plan {
    form,
    runs,
    jobs,
    minutes: form.total_minutes(jobs),
    full_jobs: full,
    full_minutes,
    usable,
    untested: usable.filter(pair => not cover.any_tests(jobs, pair)),
    ruled_out: pairs.filter(
      pair => not cover.any_tests(full, pair) and not form.forbidden.has(pair)
    ),
    off_values: choices.filter(choice => not form.is_on(choice)),
    impossible_values: missing.filter(choice => not cover.any_builds(full, choice)),
    untested_values: missing.filter(choice => cover.any_builds(full, choice)),
    invalid_must_runs: form.must_runs.filter(picks => search.complete(form, picks) is none),
    was_cut_short,
  }
}

// Each value of a permitted job is in a usable pair, so a list that tests those has the value too.
proof fn pairs_stand_for_values(form: Form, full: [List<Size>], usable: [Pair]) {
  require every job in full { is_permitted(form, job) }
  require every pair: Pair { is_tested(full, pair) == is_usable(form, pair) }
  require every pair: Pair { usable.has(pair) == is_usable(form, pair) }
  claim usable.is_empty() != has_pairs_to_test(form)
  claim every choice: Choice {
    if form.dimensions.size >= 2 { is_built(full, choice) == is_possible(form, choice) }
  }

  prove every job: List<Size> {
    if form.dimensions.size >= 2 and is_permitted(form, job) {
      not usable.is_empty()
        and every at in 0..job.size { is_built(full, Choice { dimension: at, value: job[at] }) }
    }
  } by {
    prove every at in 1..job.size {
      is_tested(full, Pair {
        first: Choice { dimension: 0, value: job[0] },
        second: Choice { dimension: at, value: job[at] },
      })
    }
  }
}

// With the allowance that the Coverage page quotes, or more, one run tests every usable pair in
// time.
pub proof fn quoted_allowance_is_enough(form: Form, allowance: Minutes) {
  claim if Plan(form) returns quoted
      and allowance >= quoted.full_minutes
      and Plan(with_allowance(form, allowance)) returns raised {
    raised.runs.size == 1 and raised.minutes <= allowance and every pair: Pair {
      if is_usable(form, pair) { is_tested(raised.jobs, pair) }
    }
  }
}

fn with_allowance(take form: Form, allowance: Minutes?) -> Form {
  claim result.allowance == allowance and keeps_rules(result, old form)
  claim result.dimensions == old form.dimensions and result.base_minutes == old form.base_minutes

  form.allowance = allowance
  form
}

// This is given a form with no allowance, so that raising the allowance can't change the list.
fn full_list(form: Form) -> List<Job> {
  claim every job in result { is_permitted(form, job) }
  claim includes_must_runs(form, result)
  claim every pair: Pair { is_tested(result, pair) == is_usable(form, pair) }

  required = must_run.make_jobs(form, :most_pairs)
  required + cover.remaining_jobs(form, required)
}

pub type Coverage = too_few_dimensions | no_job_possible | partial | full

// A form with no usable pair has nothing untested, but it would mislead to call that full coverage.
pub fn Plan.coverage(self) -> Coverage {
  claim (result is :full)
    == (@form.dimensions.size >= 2 and not @usable.is_empty() and every pair: Pair {
      if is_usable(@form, pair) { is_tested(@jobs, pair) }
    })

  claim (result is :no_job_possible)
    == (@form.dimensions.size >= 2 and every job: List<Size> { not is_permitted(@form, job) })

  // So a list that misses a usable pair is always called partial, and the form shows what it
  // misses.
  claim (result is :too_few_dimensions) == (@form.dimensions.size < 2)

  prove every job: List<Size> {
    if @form.dimensions.size >= 2 and is_permitted(@form, job) { not @usable.is_empty() }
  } by {
    prove is_usable(@form, Pair {
      first: Choice { dimension: 0, value: job[0] },
      second: Choice { dimension: 1, value: job[1] },
    })
  }

  if @form.dimensions.size < 2 { return :too_few_dimensions }
  if @usable.is_empty() { return :no_job_possible }

  // Naming one pair that's missed keeps the proof quick.
  prove if @untested.first() is some(missed) {
    is_usable(@form, missed) and not is_tested(@jobs, missed)
  }

  if @untested.is_empty() { :full } else { :partial }
}

pub fn Plan.minutes_over_allowance(self) -> Int? {
  claim every run in @runs {
    if @form.allowance is some(allowance) and machine_time(@form, run) > allowance {
      result is some(over) and over == machine_time(@form, run) - allowance
    } else {
      result is none
    }
  }

  allowance = try @form.allowance
  minutes = @form.total_minutes(@runs[0])
  if minutes > allowance { minutes - allowance } else { none }
}

// The rotation ended early with pairs untested, and not for want of steps.
pub fn Plan.is_beyond_more_runs(self) -> Bool {
  claim result == (@runs.size < @form.most_runs and not @untested.is_empty() and not @was_cut_short)
  claim if result {
    @form.allowance is some(allowance) and no_run_would_help(@form, @jobs, allowance)
  }

  @runs.size < @form.most_runs and not @untested.is_empty() and not @was_cut_short
}

pub fn Plan.run_minutes(self) -> List<Int> {
  claim result.size == @runs.size
    and every at, run in @runs { result[at] == machine_time(@form, run) }

  @runs.map(run => @form.total_minutes(run))
}

pub fn Plan.is_must_run(self, job: Job) -> Bool {
  claim result == is_must_run_job(@form, job)

  @form.must_runs.any(picks => must_run.is_in(picks, job))
}
