const ten_percent = Cap { percent: 10 }

test "a share of the price is rounded down to a whole cent" {
  expect raise_toward(19.99, 50, [ten_percent], 12) == 21.98
  expect raise_toward(20, 50, [Cap { percent: 7.25 }], 12) == 21.45
  expect raise_toward(0.10, 50, [ten_percent], 12) == 0.11
  expect raise_toward(0.09, 50, [ten_percent], 12) == 0.09
}

test "an amount is spread over the year's bills, and rounded down" {
  cap = Cap { amount: 25 }
  expect raise_toward(10, 50, [cap], 1) == 35
  expect raise_toward(10, 50, [cap], 4) == 16.25
  expect raise_toward(10, 50, [cap], 12) == 12.08
  expect raise_toward(0, 50, [cap], 12) == 2.08
}

test "the tightest limit wins" {
  expect raise_toward(100, 500, [Cap { percent: 10, amount: 8 }], 1) == 108
  expect raise_toward(100, 500, [Cap { percent: 5, amount: 8 }], 1) == 105
  expect raise_toward(100, 500, [ten_percent, Cap { percent: 3 }, Cap { amount: 8 }], 1) == 103
}

test "an increase stops at the target" {
  expect raise_toward(100, 101, [ten_percent], 1) == 101
  expect raise_toward(100, 500, [], 1) == 500
}

test "the largest amounts don't overflow" {
  largest = Amount.units(Int.max_value())
  cap = Cap { percent: 90_000_000_000_000_000 }
  expect raise_toward(largest - 1, largest, [cap], 1) == largest
}

test "a cap that's empty, negative or finer than a cent is refused" {
  expect json.decode_strict<Cap>(`{"percent": 7.5}`) == Cap { percent: 7.5 }
  expect json.decode_strict<Cap>(
    each(`{}`, `{"percent": -1}`, `{"amount": 1.005}`)
  ) fails json.Error { .. }
}
