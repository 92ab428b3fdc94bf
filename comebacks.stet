// Keeps some of a table's entries in the order that their devices came back. One can leave from
// anywhere, and come back behind the others, in constant time.
//
// They're linked in a ring. Numbering the comebacks would be simpler, but a count can run out.

must not panic

// One more than an entry's index. Node 0 stands before the first entry, and after the last.
type Node = u32

// An entry that's out of the ring links to itself.
data Links { previous: Node, next: Node }

// Tickets go up along the ring. Only proofs have them, so they never run out.
spec data Ticket { number: Int }

pub type Comebacks {
  links: List<Links>,
  tickets: ProofOnly<List<Ticket>>,
  pub readonly size: Size = 0,
}
  claim @size < @links.size <= 1 << 32, @tickets.size == @links.size
  claim is_ring(@links, @size)
  claim is_in_ticket_order(@links, @tickets, @size)

// Allocates all the memory that coming back and leaving will need.
pub fn Comebacks.new(capacity: u32) -> Comebacks {
  claim result.size == 0 and result.capacity() == capacity

  Comebacks {
    links: List.filled(Int(capacity) + 1, Links { previous: 0, next: 0 }),
    tickets: proof_only(range_list(0, capacity + 1).map(_ => Ticket { number: 0 })),
  }
}

// Adds the table's next entry, which hasn't come back yet.
pub fn Comebacks.add(edit self) {
  require @size + 1 < @links.size
  claim @size == old @size + 1 and @capacity() == (old self).capacity()
  claim every index: Int { @ticket(index) == (old self).ticket(index) }

  @size += 1
  @links[@size] = Links { previous: Node(@size), next: Node(@size) }
}

// Puts an entry behind the others. One that has come back already stays where it is.
pub fn Comebacks.come_back(edit self, index: Size) {
  require index < @size
  claim @size == old @size and @capacity() == (old self).capacity()
  claim @ticket(index) is not none
  claim every other: Int {
    if (old self).ticket(other) is some(ticket) {
      @ticket(other) == some(ticket)
        and ((old self).ticket(index) is not none or @came_back_before(other, index))
    } else {
      other == index or @ticket(other) is none
    }
  }

  node = Node(index + 1)
  if @links[node].next != node { return }

  last = @links[0].previous
  @links[node] = Links { previous: last, next: 0 }
  @links[last].next = node
  @links[0].previous = node
  @tickets = proof_only(
    @tickets[..node] + [Ticket { number: @tickets[last].number + 1 }] + @tickets[node + 1..]
  )
}

pub fn Comebacks.leave(edit self, index: Size) {
  require index < @size
  claim @size == old @size and @capacity() == (old self).capacity()
  claim @ticket(index) is none
  claim every other: Int { other == index or @ticket(other) == (old self).ticket(other) }

  node = Node(index + 1)
  Links { previous, next } = @links[node]
  @links[previous].next = next
  @links[next].previous = previous
  @links[node] = Links { previous: node, next: node }
}

pub fn Comebacks.clear(edit self) {
  claim @size == 0 and @capacity() == (old self).capacity()

  @links[0] = Links { previous: 0, next: 0 }
  @size = 0
}

// The index of the first entry that came back, or `size` if none has.
pub fn Comebacks.first_or_end(self) -> Size { @index_or_end(@links[0].next) }

// The index of the entry that came back after this one, or `size` if none has.
pub fn Comebacks.next_or_end(self, index: Size) -> Size {
  require index < @size

  @index_or_end(@links[index + 1].next)
}

fn Comebacks.index_or_end(self, node: Node) -> Size {
  if node == 0 { @size } else { node - 1 }
}

// The indexes of the entries that have come back, from the first to the last.
pub fn Comebacks.in_order(self) -> List<Size> {
  claim every index in result { @ticket(index) is not none }
  claim every index in 0..@size { @ticket(index) is none or result.has(index) }
  claim every j, later in result {
    every earlier in result[..j] { @came_back_before(earlier, later) }
  }

  var indexes = List<Size>(), node = @links[0].next
  while node != 0 {
    invariant is_in_ring(@links, @size, node)
    invariant every index in indexes {
      @ticket(index) is not none and (node == 0 or @came_back_before(index, node - 1))
    }

    invariant every index in 0..@size {
      if @ticket(index) is not none and (node == 0 or @came_back_before(index, node - 1)) {
        indexes.has(index)
      }
    }

    decreases if node == 0 {
      0
    } else {
      1 + @tickets[@links[0].previous].number - @tickets[node].number
    }

    indexes.push(node - 1)
    node = @links[node].next
  }

  indexes
}

// Follows a table that has been filled afresh. For each of its entries, `sources` has the index
// that it used to have, or none if it's to leave.
pub fn Comebacks.renumber(edit self, sources: [u32?]) {
  require sources.size <= @size
  proved require every source in sources { source is not some(index) or index < @size }
  proved require every j in 0..sources.size {
    every i in 0..j { sources[i] is none or sources[i] != sources[j] }
  }

  claim @size == sources.size and @capacity() == (old self).capacity()
  claim every i in 0..@size {
    (@ticket(i) is not none) == (sources[i] is some(was) and (old self).ticket(was) is not none)
  }

  claim @keeps_order_of(old self, sources)

  order = @in_order()
  var targets: List<Size?> = List.filled(@size, none)
  @clear()
  for index, source in sources {
    invariant every was, target in targets {
      target is not some(i) or (i < index and sources[i] == some(u32(was)))
    }

    invariant every i in 0..index { sources[i] is not some(was) or targets[was] == some(i) }

    @add()
    if source is some(was) { targets[was] = index }
  }

  for done, was in order {
    invariant every i in 0..@size {
      (@ticket(i) is not none) == (sources[i] is some(source) and order[..done].has(source))
    }

    // The entries come back in their old order, so each goes behind just those that it was
    // behind.
    invariant @keeps_order_of(old self, sources)

    if targets[was] is some(index) { @come_back(index) }
  }
}

// The claims above are written in terms of these definitions, which are never compiled.

// If a `proved require` called real code for this, an importer couldn't rule out panics.
pub spec fn Comebacks.capacity(self) -> Int { @links.size - 1 }

// A number that's greater the later an entry came back, or none if it hasn't, or has left.
pub spec fn Comebacks.ticket(self, index: Int) -> Int? {
  if index >= 0 and is_in_ring(@links, @size, index + 1) {
    @tickets[index + 1].number
  } else {
    none
  }
}

pub spec fn Comebacks.last_ticket(self) -> Int { @tickets[@links[0].previous].number }

pub spec fn Comebacks.came_back_before(self, a: Int, b: Int) -> Bool {
  @ticket(a) is some(first) and @ticket(b) is some(second) and first < second
}

pub spec fn Comebacks.keeps_order_of(self, before: Comebacks, sources: [u32?]) -> Bool {
  every i, first in sources {
    every j, second in sources {
      if @came_back_before(i, j) {
        first is some(a) and second is some(b) and before.came_back_before(a, b)
      }
    }
  }
}

spec fn is_in_ring(links: [Links], size: Int, node: Int) -> Bool {
  0 <= node <= size and node < links.size and (node == 0 or links[node].next != node)
}

spec fn is_ring(links: [Links], size: Int) -> Bool {
  require size < links.size

  every node in 0..size + 1 {
    Links { previous, next } = links[node]
    previous <= size
      and next <= size
      and links[previous].next == node
      and links[next].previous == node
  }
}

// Each node links to the one with the next ticket, and no two have the same.
spec fn is_in_ticket_order(links: [Links], tickets: [Ticket], size: Int) -> Bool {
  require size < links.size, tickets.size == links.size, is_ring(links, size)

  every node in 0..size + 1 {
    every other in 1..size + 1 {
      if is_in_ring(links, size, node) and is_in_ring(links, size, other) {
        next = links[node].next
        (mine, theirs) = (tickets[node].number, tickets[other].number)
        tickets[0].number < theirs
          and (node == other or mine != theirs)
          and (next == 0 or mine < tickets[next].number)
          and (theirs <= mine or (next != 0 and tickets[next].number <= theirs))
      }
    }
  }
}
