// What counts as a current equivalent of an old feature, under the example's rules.
import ./catalog { AddOn, Prices }
import ./fixtures { decide, example_rules, fay, fay_on_efax, first_notice, holding, tables, told }
import ./guarantees { Guarantee }
import ./migration { Customer }
import ./rules { Rules }

test "a feature that keeps its name is kept by that name, whatever equivalents says" {
  var rules = example_rules()
  rules.new_catalog.equivalents["mail"] = if each(true, false) { [] } else { ["api"] }
  rules.guarantees["mail-promise"] = Guarantee { protects: ["mail"] }
  expect tables(decide([holding(fay, "mail-promise")], rules: rules)).starts_with([
    "Moves: 1",
    "fay classic basic + efax monthly 9.99 > 11.48 > 13.20 > 14.00",
    "Notices: 3",
    "2027-01-16 fay 2027-02-15 new plan, 9.99 > 11.48",
  ])
}

fn selling_efax(prices: Prices, plans: List<Text>?) -> Rules {
  var rules = example_rules()
  rules.new_catalog.add_ons[0] = AddOn { id: "efax", prices, features: ["efax"], plans }
  rules
}

const without_fax: List<Text> = [
  "Moves: 1",
  "fay classic basic monthly 9.99 > 10.00 loses fax",
  "Notices: 1",
  "2027-01-16 fay 2027-02-15 new plan, 9.99 > 10.00",
]

test "an add-on that's sold with no plan is nobody's equivalent" {
  var rules = selling_efax(Prices { monthly: 4 }, some([]))
  rules.guarantees["fax-promise"] = Guarantee { protects: ["fax"] }
  expect tables(decide([fay], rules: rules)) == without_fax
  expect tables(decide([holding(fay, "fax-promise", "2020-03-15")], rules: rules))
    == ["Can't be moved: 1", "fay classic protected, with no current equivalent: fax"]
}

test "a record may still name an add-on that isn't sold, and its features" {
  rules = selling_efax(Prices { monthly: 4 }, some([]))
  expect tables(decide([told(fay_on_efax(11.48), [first_notice])], "2027-02-16", rules)) == [
    "Moves: 1",
    "fay classic basic monthly 11.48 > 10.00 loses fax",
    "Notices: 1",
    "2027-03-16 fay 2027-04-15 new plan, 11.48 > 10.00",
  ]

  expect tables(decide([told(fay, [first_notice])], "2027-01-20", rules))
    .ends_with(["Notices to correct: 1", "2027-02-15 fay it doesn't name the chosen bundle"])
  expect tables(decide([Customer { ..fay, uses: ["efax"] }], "2027-01-20", rules))[1]
    == "fay classic basic monthly 9.99 > 10.00 loses efax"
}

test "an add-on for another period counts only if one of its plans has that period" {
  yearly = Prices { yearly: 40 }
  expect tables(decide([fay], rules: selling_efax(yearly, ["team"]))) == without_fax
  expect tables(decide([fay], rules: selling_efax(yearly, none)))
    == ["Can't be moved: 1", "fay classic not sold together for their billing period: mail, fax"]
}
