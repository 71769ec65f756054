// Measurements of how strongly one access point, the listener, hears another, the source.
import json { Json }
import ./channels { Power }

pub type Signal = Int where -120 <= it <= 0  // in dBm

// `source_power` is what the source was sending at, which may not be what the plan says by now.
pub data Measurement { signal: Signal, source_power: Power, measured_at: Moment }

pub type MeasurementOutcome =
  | recorded
  | superseded
  | in_future
  | unknown_access_point
  | same_access_point
  | too_many

pub MeasurementOutcome is Json

// Of two that were taken at the same moment, the one with more interference wins, so that the order
// of uploads never matters.
pub fn Measurement.replaces(self, kept: Measurement) -> Bool {
  claim if @measured_at < kept.measured_at { not result }
  claim if @measured_at > kept.measured_at { result }

  @rank() > kept.rank()
}

fn Measurement.rank(self) -> (Moment, Int, Int) { (@measured_at, @signal - @source_power, @signal) }

const max_clock_skew = 5m

// A measurement from a device whose clock is years ahead would shut out every real one until then.
pub fn Measurement.is_in_future(self, now: Moment) -> Bool { @measured_at > now + max_clock_skew }
