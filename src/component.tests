import ./samples

fn related(a: Str, b: Str) -> Bool {
  (first, second) = (samples.lineage(a), samples.lineage(b))
  expect are_related(first, second) == are_related(second, first)
  are_related(first, second)
}

test "a component is related to itself, its siblings and all that contain it" {
  other = each("doors", "doors/operator", "doors/operator/belt", "doors/operator/motor")
  expect related("doors/operator/belt", other)
}

test "uncles, cousins and other systems aren't related" {
  expect not related("doors/operator/belt", each("doors/landing", "doors/landing/lock", "drive"))
  expect not related("doors", "drive")
}
