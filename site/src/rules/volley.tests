test "a volley keeps from one to three puffs" {
  (small, large) = (Puff { size: 60, strength: 10 }, Puff { size: 120, strength: 90 })
  var volley = Volley { direction: 0, puffs: [small, large] }
  for _ in 0..3 { volley.add_puff() }
  expect volley.puffs == [small, large, large]
  for _ in 0..3 { volley.remove_puff(0) }
  expect volley.puffs == [large]
}
