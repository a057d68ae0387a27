// The columns of the CSV tables that geologists keep, for holes, rocks, samples and surveys.
import csv

pub type Meters = Decimal(3)  // So its units are millimeters.
pub type Degrees = Decimal(2)

// This isn't an integer type, for which csv refuses 450.000 in case the point marks thousands.
pub type Whole = Decimal(0)

// The ranges of the log's fields.
pub type DepthInMeters = Meters where 0 <= it <= 16_777.215
pub type Elevation = Meters where -2_147_483.648 <= it <= 2_147_483.647
pub type Limit = Whole where 0 <= it <= 16_777_215
pub type Round = Whole where 0 <= it <= 65_535, "must be from 0 to 65535"

pub type PpmOrCode = Whole
  where -2_147_483_648 <= it <= 2_147_483_647, "must be from -2147483648 to 2147483647"

pub data HoleRow { hole: Text, collar_m: Elevation, dip_deg: Degrees, length_m: DepthInMeters }
pub data RockRow { hole: Text, from_m: DepthInMeters, to_m: DepthInMeters, rock: Text }

pub data SampleRow {
  hole: Text,
  from_m: DepthInMeters,
  to_m: DepthInMeters,
  cu_ppm: PpmOrCode,
  limit_ppm: Limit?,
  round: Round,
}

pub data SurveyRow { hole: Text, depth_m: DepthInMeters, dip_deg: Degrees }

HoleRow is csv.Csv
RockRow is csv.Csv
SampleRow is csv.Csv
SurveyRow is csv.Csv

pub type Table = holes | rocks | samples | surveys

pub fn Table.columns(self) -> List<Text> {
  match self {
    :holes => csv.column_names<HoleRow>()
    :rocks => csv.column_names<RockRow>()
    :samples => csv.column_names<SampleRow>()
    :surveys => csv.column_names<SurveyRow>()
  }
}
