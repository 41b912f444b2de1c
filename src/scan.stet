// A scan: its readings, and what it takes to make sense of them.
import ./geometry { Arc, Geometry }
import ./grid { Grid }

// What a reading measures. Plastic lowers a count of X-rays, and raises an attenuation.
pub type Quantity = counts | attenuation

pub data Scan { readings: Grid, arc: Arc = :full, quantity: Quantity = :counts }

// A file doesn't say where the axis is, so this puts it at the middle of the row.
pub fn Scan.centered_geometry(self) -> Geometry {
  Geometry { views: @readings.height(), detectors: @readings.width, arc: @arc }
}
