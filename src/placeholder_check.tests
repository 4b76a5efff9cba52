const count = Placeholder { name: "count", type_name: "int" }
const count_as_text = Placeholder { name: "count", type_name: "text" }
const capital_count = Placeholder { name: "Count", type_name: "int" }
const user = Placeholder { name: "user", type_name: "text" }

expect faults([], []) == []
expect faults([user, count], [count, user]) == []
expect faults([user], [count, user]) == [:missing(count)]
expect faults([user], []) == [:extra(user)]
expect faults([capital_count], [count]) == [:missing(count), :extra(capital_count)]
expect faults([count_as_text], [count]) == [:wrong_type(count_as_text, count)]

test "one right use doesn't excuse a wrong one" {
  expect faults([count, count_as_text], [count]) == [:wrong_type(count_as_text, count)]
}

test "every fault in a text is listed" {
  day = Placeholder { name: "day", type_name: "date" }
  expect faults([count_as_text, capital_count], [day, count, user])
    == [:missing(day), :missing(user), :wrong_type(count_as_text, count), :extra(capital_count)]
}
