// A slow and obvious model of the spec, which tries every job. It calls none of the planning code.
import ./form { Choice, Form, Pair }

pub fn permitted_jobs(form: Form) -> List<List<Size>> {
  var jobs: List<List<Size>> = [[]]
  for dimension in form.dimensions {
    jobs = jobs.flat_map(job => List.filled_by(dimension.values.size, value => job + [value]))
  }

  jobs.filter(job => form.forbidden.all(pair => {
    job[pair.first.dimension] != pair.first.value or job[pair.second.dimension] != pair.second.value
  }))
}

pub fn agrees(job: [Size], combination: [Size?]) -> Bool {
  for dimension, pick in combination {
    if pick is some(value) and value != job[dimension] { return false }
  }

  true
}

pub fn pairs_of(jobs: [List<Size>]) -> Set<Pair> {
  var pairs = Set<Pair>()
  for job in jobs {
    for a in 0..job.size {
      for b in a + 1..job.size {
        pairs.add(Pair {
          first: Choice { dimension: a, value: job[a] },
          second: Choice { dimension: b, value: job[b] },
        })
      }
    }
  }

  pairs
}

pub fn minutes(form: Form, jobs: [List<Size>]) -> Int {
  var total = jobs.size * form.base_minutes
  for at, dimension in form.dimensions {
    for job in jobs { total += dimension.values[job[at]].extra_minutes }
  }

  total
}
