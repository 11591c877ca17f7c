test "a value is withheld just if a left-out temperature is strictly inside its range" {
  (gap, is_inside) = each(
    (Number(1.5), false),
    (Number(2), false),
    (Number(2.000001), true),
    (Number(2.999999), true),
    (Number(3), false),
  )

  found = Located<Number> { temperature: 2.5, range: Range { below: 2, above: 3 } }
  expect found.withhold_across(Set.of([Number(1), gap, 4]))
    == Located { ..found, temperature: if is_inside { none } else { 2.5 } }
}
