// What the tests of faults share. src/plain_scan.tests makes their scans.
import ../faults { Faults, find }
import ../geometry { Geometry }
import ../phantom
import ../plain_scan { Fault, Harm, Setup }
import ../scan { Scan }

// The ways in which a line can show nothing of the object.
pub table Failure | harm: Harm {
  dead            | :set_to(0.0)
  stuck           | :set_to(12345.0)
  stuck_high      | :set_to(65535.0)
  dark            | :times(0.002)
}

// The gains that a weak or strong line may have.
pub table Drift | harm: Harm {
  half          | :times(0.5)
  weak          | :times(0.8)
  barely_weak   | :times(0.9)
  barely_strong | :times(1.1)
  strong        | :times(1.5)
}

// Returns the suspects and the bad views.
pub fn listed(scan: Scan) -> (List<Size>, List<Size>) {
  found = find(scan)
  (found.suspects, found.bad_views)
}

// Expects just these faults to be listed in the plain scan, with noise and without.
pub fn check_listed(faults: [Fault]) {
  setup = Setup { faults, seed: each(none, 1) }
  expect listed(setup.scan()) == setup.planted()
}

pub fn blames_nothing_sound(setup: Setup) -> Bool {
  (suspects, bad_views) = listed(setup.scan())
  (detectors, views) = setup.planted()
  suspects.all(suspect => detectors.has(suspect)) and bad_views.all(view => views.has(view))
}

pub const small = Geometry { views: 72, detectors: 96, arc: :full }

// Searches a small scan of the made-up object.
pub fn faults_with(planted: [phantom.Fault]) -> Faults {
  find(phantom.scan_of(phantom.test_object, small, planted, 7))
}
