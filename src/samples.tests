// Short ways to write records in a test.
import time { Date }
import ./records { Citations, Experiment, Paper, Shifts }

pub fn date(text: Str) -> Date { Date.parse(text) else panic("that isn't a date") }

// It's the only experiment of a proposal that has the same id.
pub fn experiment(id: Int, beamline_id: Int, ended_on: Str, shifts: Shifts = 1) -> Experiment {
  Experiment { id, proposal_id: id, beamline_id, ended_on: date(ended_on), shifts }
}

pub fn paper(
  field_id: Int,
  published_on: Str,
  citations: Citations,
  experiments: [Experiment],
) -> Paper {
  Paper { field_id, published_on: date(published_on), citations, experiments }
}
