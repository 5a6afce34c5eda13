// What counts as a current equivalent of an old feature, under the example's rules.
import ./fixtures { decide, example_rules, fay, holding, tables }
import ./guarantees { Guarantee }

test "a feature that keeps its name is kept by that name, whatever equivalents says" {
  var rules = example_rules()
  rules.new_catalog.equivalents["mail"] = if each(true, false) { [] } else { ["api"] }
  rules.guarantees["mail-promise"] = Guarantee { protects: ["mail"] }
  expect tables(decide([holding(fay, "mail-promise")], rules: rules)).starts_with([
    "Moves: 1",
    "fay classic basic + efax monthly 9.99 > 11.48 > 13.20 > 14.00",
    "Notices: 3",
    "2027-01-16 fay 2027-02-15 new plan, 9.99 > 11.48",
  ])
}
