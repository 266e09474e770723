// The JSON as a build system would read it. These types are apart from the ones that write it, so
// that a field which is renamed or lost there fails a test.
import json { Json }
import ./export
import ./plan { Plan }

pub data ListedJob { run: Int, values: Map<Text, Text>, minutes: Int, must_run: Bool }

pub data Exported {
  coverage: Text,
  minutes: Int,
  run_minutes: List<Int>,
  allowance_minutes: Int?,
  search_cut_short: Bool,
  jobs: List<ListedJob>,
  off_values: List<Map<Text, Text>>,
  impossible_values: List<Map<Text, Text>>,
  untested_values: List<Map<Text, Text>>,
  untested_pairs: List<Map<Text, Text>>,
  invalid_must_runs: List<Map<Text, Text>>,
}

pub Exported is Json

// What `--build` prints.
pub data Printed {
  run: Int,
  runs: Int,
  minutes: Int,
  allowance_minutes: Int?,
  jobs: List<ListedJob>,
  invalid_must_runs: List<Map<Text, Text>>,
}

pub Printed is Json

pub fn export_of(plan: Plan) -> Exported { json.decode<Exported>(export.encode(plan)) }

// Returns JSON without any spaces, even those in its names, to compare with one that's written out.
pub fn compact(text: Str) -> Text { text.words().list().join("") }
