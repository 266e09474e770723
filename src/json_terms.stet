// What the JSON of the export and of `--build` has to say. Claims are written in these terms, and
// no code calls them.
import json
import ./build_run { BuildRun }
import ./export { ExportedJob, JobList }
import ./form { Choice, Form, Pair, is_picked }
import ./names { lists, spells_job, spells_pair, spells_picks, spells_value }
import ./plan { Plan }
import ./terms {
  has_pairs_to_test, is_must_run_job, is_off, is_usable, is_valid, machine_time, minutes_for,
}

// The text is JSON for a list that is the plan's, and that's safe to run.
pub spec fn reports_job_list(text: [u8], plan: Plan) -> Bool {
  any list: JobList {
    json.means(text, list) and is_the_plans(list, plan) and is_safe_to_run(list, plan.form)
  }
}

// The text is JSON for the run whose turn this build is, and that's safe to run.
pub spec fn reports_build_run(text: [u8], plan: Plan, build: Int) -> Bool {
  any printed: BuildRun {
    json.means(text, printed)
      and printed.runs == plan.runs.size
      and 1 <= printed.run <= printed.runs
      and (build - 1) % printed.runs == printed.run - 1
      and describes_all(printed.jobs, plan.form, plan.runs[printed.run - 1])
      and (every job in printed.jobs { job.run == printed.run })
      and printed.allowance_minutes == plan.form.allowance
      and spells_invalid_must_runs(printed.invalid_must_runs, plan)
      and is_safe_run(printed.jobs, printed.minutes, printed.runs, plan.form)
  }
}

pub spec fn is_the_plans(list: JobList, plan: Plan) -> Bool {
  list.coverage == plan.coverage()
    and list.minutes == plan.minutes
    and list.allowance_minutes == plan.form.allowance
    and list.search_cut_short == plan.was_cut_short
    and describes_all(list.jobs, plan.form, plan.jobs)
    and has_runs(list.jobs, plan.form, plan.runs)
    and list.run_minutes.size == plan.runs.size
    and (every at, run in plan.runs { list.run_minutes[at] == machine_time(plan.form, run) })
    and spells_values(list.off_values, plan.form, plan.off_values)
    and spells_values(list.impossible_values, plan.form, plan.impossible_values)
    and spells_values(list.untested_values, plan.form, plan.untested_values)
    and list.untested_pairs.size == plan.untested.size
    and (every at, pair in plan.untested { spells_pair(list.untested_pairs[at], plan.form, pair) })
    and spells_invalid_must_runs(list.invalid_must_runs, plan)
}

spec fn spells_invalid_must_runs(entries: [Map<Text, Text>], plan: Plan) -> Bool {
  entries.size == plan.invalid_must_runs.size
    and every at, picks in plan.invalid_must_runs { spells_picks(entries[at], plan.form, picks) }
}

spec fn spells_values(entries: [Map<Text, Text>], form: Form, choices: [Choice]) -> Bool {
  entries.size == choices.size
    and every at, choice in choices { spells_value(entries[at], form, choice) }
}

// The jobs that have a run's number are that run's, and no job has any other number.
pub spec fn has_runs(jobs: [ExportedJob], form: Form, runs: [List<List<Size>>]) -> Bool {
  (every job in jobs { 1 <= job.run <= runs.size })
    and every at, run in runs { describes_all(in_run(jobs, at + 1), form, run) }
}

pub spec fn in_run(jobs: [ExportedJob], number: Int) -> [ExportedJob] {
  jobs.filter(job => job.run == number)
}

pub spec fn describes_all(exported: [ExportedJob], form: Form, jobs: [List<Size>]) -> Bool {
  exported.size == jobs.size and every at, job in jobs { describes(exported[at], form, job) }
}

pub spec fn describes(exported: ExportedJob, form: Form, job: [Size]) -> Bool {
  spells_job(exported.values, form, job)
    and exported.minutes == minutes_for(form, job)
    and exported.must_run == is_must_run_job(form, job)
}

// What a build system relies on, in the file's own names and without looking at the plan.
pub spec fn is_safe_to_run(list: JobList, form: Form) -> Bool {
  avoids_forbidden_pairs(list.jobs, form)
    and avoids_off_values(list.jobs, form)
    and names_off_values(list, form)
    and has_must_runs(list.jobs, form)
    and (every at, minutes in list.run_minutes {
      is_safe_run(in_run(list.jobs, at + 1), minutes, list.run_minutes.size, form)
    })
    and (list.coverage is not :full or has_usable_pairs(list.jobs, form))
    and (not has_pairs_to_test(form) or accounts_for_each_value(list, form))
    and list.minutes == list.jobs.sum(job => job.minutes)
}

// The jobs take these minutes, which are only over the allowance if there's no other run.
pub spec fn is_safe_run(jobs: [ExportedJob], minutes: Int, run_count: Int, form: Form) -> Bool {
  avoids_forbidden_pairs(jobs, form)
    and avoids_off_values(jobs, form)
    and has_must_runs(jobs, form)
    and minutes == jobs.sum(job => job.minutes)
    and if form.allowance is some(allowance) and minutes > allowance { run_count == 1 }
}

pub spec fn avoids_forbidden_pairs(jobs: [ExportedJob], form: Form) -> Bool {
  every job in jobs {
    every pair in form.forbidden {
      not (lists(job.values, form, pair.first) and lists(job.values, form, pair.second))
    }
  }
}

spec fn avoids_off_values(jobs: [ExportedJob], form: Form) -> Bool {
  every job in jobs {
    every choice: Choice {
      not (is_off(form, choice) and lists(job.values, form, choice))
    }
  }
}

// Just the values that are off are named as off, and they're in neither of the other lists.
spec fn names_off_values(list: JobList, form: Form) -> Bool {
  every choice: Choice {
    names_value(list.off_values, form, choice) == is_off(form, choice)
      and if is_off(form, choice) {
        not names_value(list.impossible_values, form, choice)
          and not names_value(list.untested_values, form, choice)
      }
  }
}

spec fn has_must_runs(jobs: [ExportedJob], form: Form) -> Bool {
  every picks in form.must_runs {
    if is_valid(form, picks) {
      any job in jobs { lists_picks(job, form, picks) }
    }
  }
}

spec fn lists_picks(job: ExportedJob, form: Form, picks: [Size?]) -> Bool {
  every choice: Choice {
    if is_picked(picks, choice) { lists(job.values, form, choice) }
  }
}

spec fn has_usable_pairs(jobs: [ExportedJob], form: Form) -> Bool {
  every pair: Pair {
    if is_usable(form, pair) {
      any job in jobs {
        lists(job.values, form, pair.first) and lists(job.values, form, pair.second)
      }
    }
  }
}

// Each value is in a job or is named as missing, and never both.
spec fn accounts_for_each_value(list: JobList, form: Form) -> Bool {
  every choice: Choice {
    if form.offers(choice) {
      (any job in list.jobs { lists(job.values, form, choice) })
        != (names_value(list.off_values, form, choice)
          or names_value(list.impossible_values, form, choice)
          or names_value(list.untested_values, form, choice))
    }
  }
}

spec fn names_value(entries: [Map<Text, Text>], form: Form, choice: Choice) -> Bool {
  any entry in entries { lists(entry, form, choice) }
}
