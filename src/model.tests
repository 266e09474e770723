// A slow and obvious model of the spec, which tries every job. It calls none of the planning code.
import ./form { Form }

pub fn permitted_jobs(form: Form) -> List<List<Size>> {
  var jobs: List<List<Size>> = [[]]
  for dimension in form.dimensions {
    jobs = jobs.flat_map(job => List.filled_by(dimension.values.size, value => job + [value]))
  }

  jobs.filter(job => form.forbidden.all(pair => {
    job[pair.first.dimension] != pair.first.value or job[pair.second.dimension] != pair.second.value
  }))
}

pub fn agrees(job: [Size], combination: [Size?]) -> Bool {
  for dimension, pick in combination {
    if pick is some(value) and value != job[dimension] { return false }
  }

  true
}
