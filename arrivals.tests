fn with_entries(count: u32) -> Arrivals {
  var arrivals = Arrivals.new(count)
  for _ in 0..count { arrivals.add() }
  arrivals
}

test "an entry keeps its place until it leaves, and then arrives at the back" {
  var arrivals = with_entries(4)
  for index in [2, 0, 3, 2] { arrivals.arrive(index) }
  expect arrivals.in_order() == [2, 0, 3]
  for index in [0, 1] { arrivals.leave(index) }
  arrivals.arrive(0)
  expect arrivals.in_order() == [2, 3, 0]
}

test "renumbering keeps the order of the entries that stay" {
  var arrivals = with_entries(5)
  for index in [4, 0, 3, 1] { arrivals.arrive(index) }
  arrivals.renumber([1, none, 2, 4])
  expect arrivals.size == 4 and arrivals.in_order() == [3, 0]
}

type Index = Int where 0 <= it < 6
type Step = add | arrive(Index) | leave(Index) | clear

test "any run agrees with a plain list" (steps: List<Step>) {
  var arrivals = with_entries(6), size = 6, order = List<Size>()
  for step in steps {
    match step {
      :add => if size < 6 {
        arrivals.add()
        size += 1
      }
      :arrive(index) => if index < size {
        arrivals.arrive(index)
        order.push_unique(index)
      }
      :leave(index) => if index < size {
        arrivals.leave(index)
        order.retain(other => other != index)
      }
      :clear => {
        arrivals.clear()
        size = 0
        order.clear()
      }
    }

    expect arrivals.in_order() == order
  }
}
