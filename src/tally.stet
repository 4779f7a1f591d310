// Counts of readings, for each sensor.
import ./scans { Scan, Sensor }

pub data Tally { moisture: Int = 0, thickness: Int = 0 }

// Counts the readings that the scans have, or only one sensor's.
pub fn Tally.add(edit self, scans: [Scan], only: Sensor?) {
  if only != :thickness { @moisture += scans.count(scan => scan.moisture is not none) }
  if only != :moisture {
    @thickness += scans.count(scan => scan.thickness is not none)
  }
}
