test "an office carries mail only if a customer is on one side of it" {
  partners: List<Role> = [:customer, :equal, :supplier]
  carried = partners.map(from => partners.map(to => will_carry(from, to)))
  expect carried == [[true, true, true], [true, false, false], [true, false, false]]
  expect not will_carry(:customer, :stranger) and not will_carry(:stranger, :customer)
}

test "a treaty reads both ways, and a new one replaces it" {
  var treaties = Treaties()
  treaties.set(7, 2, :supplier)
  expect treaties.role(2, 7) == :customer
  expect treaties.list() == [Treaty { first: 2, second: 7, role: :customer }]

  treaties.set(2, 7, :equal)
  expect treaties.list() == [Treaty { first: 2, second: 7, role: :equal }]

  treaties.set(7, 2, :stranger)
  expect treaties.list().is_empty()
}
