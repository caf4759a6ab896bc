// The plain values that credits and reports are worked out from.
import sql { Row }
import time { Date }

// Credits and citation impacts are exact to nine places, so that sums never drift.
pub type Amount = Decimal(9)

pub type Shifts = Int where 1 <= it <= 10_000
pub type AllowedYears = Int where 1 <= it <= 100
pub type Citations = Int where 0 <= it <= 10_000_000

// One proposal's visit to one beamline.
pub data Experiment is Row {
  id: Int,
  proposal_id: Int,
  beamline_id: Int,
  ended_on: Date,
  shifts: Shifts,
}

pub data Field { id: Int, allowed_years: AllowedYears }

// The fields of the experiments' proposals, by the proposal's id. One that isn't here has no field.
// Only the calculations that go by fields take this, so it needn't be loaded for the others.
pub type ProposalFields = Map<Int, Field>

// The experiments of one field and year. Those with no field form one group for each year.
pub data Group { field_id: Int?, year: Int }

// Its experiments are in order of id, so that its credits come out the same wherever they're shown.
pub data Paper {
  field_id: Int,
  published_on: Date,
  citations: Citations,
  experiments: List<Experiment>,
} where not experiments.is_empty()

pub data Beamline is Row { id: Int, name: Text }

// Everything that a ranking needs, as it was at one moment.
pub data Records {
  beamlines: List<Beamline>,
  fields: ProposalFields,
  experiments: List<Experiment>,
  papers: List<Paper>,
}
