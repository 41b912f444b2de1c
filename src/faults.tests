// The rules that say when a detector is suspected and a view is bad, for any readings at all. The
// tests of each kind of fault are in src/fault_tests/.
import ./geometry { Arc, Geometry }
import ./phantom
import ./plain_scan { Setup, off_until, run_of, scan_by }
import ./fault_tests/helpers { listed }

test "a made-up scan's faults are found, and no others" (seed: Int, arc: Arc, extra: u8) {
  shape = Geometry { views: 64 + Int(extra) % 16, detectors: 64 + Int(extra) / 4, arc }
  var detectors = List<Size>(), views = List<Size>()
  for fault in phantom.choose_faults(shape, seed) {
    match fault {
      :detector_gain(detector, _) | :detector_flicker(detector) => detectors.push(detector)
      :view_gain(view, _) => views.push(view)
    }
  }

  found = find(phantom.make_up(shape, seed))
  expect found.suspects == detectors.sorted() and found.bad_views == views.sorted()
}

test "a detector is suspected only if it's off in more than half of the views" {
  (views, wrong, is_suspect) = each((10, 5, false), (10, 6, true), (11, 5, false), (11, 6, true))
  found = find(scan_by(views, 20, (view, detector) => {
    u16(1000 + 10 * detector + if detector == 8 and view < wrong { 500 } else { 0 })
  }))

  expect found.detector_verdicts[8].disagreements == wrong
  expect found.suspects == if is_suspect { [8] } else { [] }
  expect found.bad_views.is_empty()
}

test "a block is suspected only if it's off in more than half of the views" {
  (wrong, is_suspect) = each((90, false), (91, true))
  scan = off_until(Setup { seed: each(none, 1) }.scan(), wrong, run_of(80, 16), 50)
  expect listed(scan) == (if is_suspect { run_of(80, 16) } else { [] }, [])
}

test "a detector that's halved in a third of the views isn't suspected" {
  expect listed(off_until(Setup { seed: 1 }.scan(), 60, [70], 50)) == ([], [])
}

test "a detector that's off in half of the views, beside a rim, gets no sound ones blamed" {
  (faulty, percent) = each((18, 110), (38, 90))
  expect listed(off_until(Setup {}.scan(), 90, [faulty], percent)) == ([], [])
}

test "a view is bad only if it's off at more than a quarter of the detectors" {
  (wrong, is_bad) = each((5, false), (6, true), (20, true))
  found = find(scan_by(15, 20, (view, detector) => {
    u16(1000 + 10 * detector + if view == 4 and detector < wrong { 500 } else { 0 })
  }))

  expect found.bad_views == if is_bad { [4] } else { [] }
  expect found.suspects.is_empty()
}

test "a run of views is bad only if it's off at more than a quarter of the detectors" {
  (wrong, is_bad) = each((64, false), (65, true))
  scan = scan_by(80, 256, (view, detector) => {
    u16(5000 + 10 * detector - if 30 <= view < 38 and detector < wrong { 2000 } else { 0 })
  })

  expect listed(scan) == ([], if is_bad { run_of(30, 8) } else { [] })
}

test "whatever one row holds, no detector is blamed for it" (row: [u16; 16], place: u8) {
  found = find(scan_by(12, 16, (view, detector) => {
    if view == Int(place) % 12 { row[detector] } else { u16(1000 + 10 * detector + view) }
  }))

  expect found.suspects.is_empty()
}

test "a garbled first view is bad, and no detector is blamed for it" {
  row: [u16; 16] = [0, 15, 16, 58816, 59671, 60299, 60700, 0, 17, 62236, 17, 17, 17, 17, 0, 0]
  scan = scan_by(12, 16, (view, detector) => {
    if view == 0 { row[detector] } else { u16(1000 + 10 * detector + view) }
  })

  expect listed(scan) == ([], [0])
}

test "a bad view doesn't tip a detector that's off in half of the views into suspicion" {
  scan = scan_by(20, 20, (view, detector) => {
    if view == 15 {
      return if detector % 4 == 0 { 3000 } else { 0 }
    }

    u16(1000 + 10 * detector + if detector == 8 and view < 10 { 500 } else { 0 })
  })

  expect listed(scan) == ([], [15])
}

test "whatever a bad view holds, it neither makes a suspect nor clears one" (row: [u16; 20]) {
  (wrong, is_suspect) = each((10, false), (11, true))
  (suspects, bad_views) = listed(scan_by(20, 20, (view, detector) => {
    if view == 15 { return row[detector] }
    u16(1000 + 10 * detector + if detector == 8 and view < wrong { 500 } else { 0 })
  }))

  if bad_views == [15] {
    expect suspects == if is_suspect { [8] } else { [] }
  }
}

test "a scan of any size can be searched, even if it's blank" {
  views = each(1..5)
  detectors = each(1..5)
  found = find(scan_by(views, detectors, (_, _) => 0))
  expect found.suspects.is_empty()
  expect found.bad_views == run_of(0, if detectors > 1 { views } else { 0 })
}

test "any readings at all can be searched" (readings: [u16; 60], width: u8, quantity: Quantity) {
  detectors = 1 + Int(width) % 60
  scan =
    scan_by(60 / detectors, detectors, (view, detector) => readings[view * detectors + detector])
  expect find(Scan { ..scan, quantity }).suspects.is_sorted()
}

test "any row can be searched for faint detectors" (
  levels: [u16; 12],
  width: u8,
  quantity: Quantity,
) {
  scan = scan_by(64, 1 + Int(width) % 12, (view, detector) => levels[detector] ^ u16(view % 3))
  expect find(Scan { ..scan, quantity }).suspects.is_sorted()
}
