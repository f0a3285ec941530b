// The lines differ in size, so that a share's digits show which of them it has.
const cost = Cost {
  release: 1,
  travel: 10,
  labor: 100,
  weekend_surcharge: 1_000,
  minor_parts: 10_000,
  major_parts: 200_000.01,
}

const basic = Coverage { minor_parts_percent: 100, major_parts_percent: 50, weekends: false }
const full = Coverage { minor_parts_percent: 100, major_parts_percent: 100, weekends: true }

test "an included visit leaves the customer what the plan doesn't cover" {
  expect divide(cost, :wear, :included, basic)
    == Shares { plan: 110_111.01, manufacturer: 0, customer: 101_000 }
  expect divide(cost, :wear, :included, full)
    == Shares { plan: 211_111.01, manufacturer: 0, customer: 0 }
}

test "the plan pays only for the release on a chargeable visit" {
  expect divide(cost, :misuse, :chargeable, full)
    == Shares { plan: 1, manufacturer: 0, customer: 211_110.01 }
  expect divide(cost, :wear, :chargeable, none)
    == Shares { plan: 0, manufacturer: 0, customer: 211_111.01 }
}

test "the manufacturer pays for the parts after a defect" {
  expect divide(cost, :manufacturing_defect, :included, basic)
    == Shares { plan: 111, manufacturer: 210_000.01, customer: 1_000 }
  expect divide(cost, :manufacturing_defect, :chargeable, none)
    == Shares { plan: 0, manufacturer: 210_000.01, customer: 1_111 }
}

test "the manufacturer pays for all of a free return" {
  expect divide(cost, :wear, :free_return, basic)
    == Shares { plan: 0, manufacturer: 211_111.01, customer: 0 }
}
