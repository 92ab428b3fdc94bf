fn Line.indexes_in(self, count: Size) -> List<Int> { @in_order()[..count].map(index => Int(index)) }

test "entries wait in the order that they first joined" {
  var line = Line.new(4)
  for _ in 0..4 { line.add() }
  for index in [2, 0, 2, 3, 0] { line.join(index) }
  expect line.waiting == 3 and line.indexes_in(4) == [2, 0, 3, 1]
}

type Index = Int where 0 <= it < 6
type Step = add | join(Index) | clear

test "any run agrees with a plain list, and leaves every entry one position" (steps: List<Step>) {
  var line = Line.new(6), size = 0, waiting = List<Size>()
  for step in steps {
    match step {
      :add => if size < 6 {
        line.add()
        size += 1
      }
      :join(index) => if index < size {
        line.join(index)
        waiting.push_unique(index)
      }
      :clear => {
        line.clear()
        size = 0
        waiting.clear()
      }
    }

    expect line.indexes_in(line.waiting) == waiting
    expect [line.first_or_end()] + waiting.map(index => line.next_or_end(index)) == waiting + [size]
    expect line.indexes_in(line.size).sorted() == List.filled_by(size, index => index)
  }
}
