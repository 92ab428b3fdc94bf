fn with_entries(count: u32) -> Comebacks {
  var comebacks = Comebacks.new(count)
  for _ in 0..count { comebacks.add() }
  comebacks
}

test "an entry stays where it is until it leaves, and then comes back behind the others" {
  var comebacks = with_entries(4)
  for index in [2, 0, 3, 2] { comebacks.come_back(index) }
  expect comebacks.in_order() == [2, 0, 3]
  for index in [0, 1] { comebacks.leave(index) }
  comebacks.come_back(0)
  expect comebacks.in_order() == [2, 3, 0]
}

test "renumbering keeps the order of the entries that stay" {
  var comebacks = with_entries(5)
  for index in [4, 0, 3, 1] { comebacks.come_back(index) }
  comebacks.renumber([1, none, 2, 4])
  expect comebacks.size == 4 and comebacks.in_order() == [3, 0]
}

type Index = Int where 0 <= it < 6
type Step = add | come_back(Index) | leave(Index) | clear

test "any run agrees with a plain list" (steps: List<Step>) {
  var comebacks = with_entries(6), size = 6, order = List<Size>()
  for step in steps {
    match step {
      :add => if size < 6 {
        comebacks.add()
        size += 1
      }
      :come_back(index) => if index < size {
        comebacks.come_back(index)
        order.push_unique(index)
      }
      :leave(index) => if index < size {
        comebacks.leave(index)
        order.retain(other => other != index)
      }
      :clear => {
        comebacks.clear()
        size = 0
        order.clear()
      }
    }

    expect comebacks.in_order() == order
    nexts = order.map(index => comebacks.next_or_end(index))
    expect [comebacks.first_or_end()] + nexts == order + [size]
  }
}
