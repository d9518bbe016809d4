test "a stop is only left out of the work if two plans that were in the way had it" {
  var recursion = Recursion(), planted = List<Address>()
  recursion.list_stops(:new_goal, [1, 2], edit planted)
  recursion.list_stops(:in_the_way, [2, 3], edit planted)
  recursion.list_stops(:in_the_way, [3, 4], edit planted)
  recursion.list_stops(:end_of_step, [4, 5], edit planted)
  expect planted == [1, 2, 2, 3, 4, 4, 5]
}
