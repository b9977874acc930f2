import ./curve { Curve, Point }

const dial = Knob { step: 10, lowest: 0, highest: 100, tolerance: 50 }

fn line(from: Tick, until: Tick, first: Value, last: Value) -> Curve {
  Curve(from, until, [Point { tick: from, value: first }, Point { tick: until, value: last }])
}

fn demand(curve: Curve, is_essential: Bool = false) -> Demand {
  Demand { curve, until: curve.until(), base: 0, is_essential }
}

fn shown(holds: [Hold]) -> Text {
  holds.map(hold => "{hold.from}..{hold.until}={hold.setting}").join(" ")
}

test "the knob meets equals in the middle, and goes back when one falls silent" {
  a = line(0, 30, 100, 100)
  b = line(10, 20, 180, 180)
  c = line(50, 60, 900, 900)
  expect shown(follow(dial, 20, [demand(a), demand(b), demand(c)]))
    == "0..10=10 10..20=14 20..30=10 50..60=90"
}

test "a note has no say once it's been cut" {
  a = line(0, 30, 100, 100)
  b = line(10, 40, 180, 180)
  expect shown(follow(dial, 20, [demand(a), Demand { ..demand(b), until: 20 }]))
    == "0..10=10 10..20=14 20..30=10"
}

test "the knob stays with an essential note" {
  a = line(0, 30, 100, 100)
  b = line(10, 20, 140, 140)
  expect shown(follow(dial, 20, [demand(a), demand(b, is_essential: true)]))
    == "0..10=10 10..20=14 20..30=10"
}

test "a slide is followed by strides, or by the tolerance if that's less" {
  slide = line(0, 100, 0, 100)
  expect shown(follow(dial, 29, [demand(slide)])) == "0..30=0 30..60=3 60..90=6 90..100=9"
  expect shown(follow(dial, 1000, [demand(slide)])) == "0..51=0 51..100=5"
}

test "a slow slide costs its strides, and not its ticks" {
  slide = line(0, 4_000_000_000, 0, 1000)
  expect follow(dial, 9, [demand(slide)]).size == 100
}

test "a channel without notes has no holds" { expect follow(dial, 20, []).is_empty() }
