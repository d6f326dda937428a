fn measured(size: Size, linked_size: Size = 0) -> Measure { Measure { size, linked_size } }

test "length earns marks up to a point" {
  sizes: List<Size> = [0, 1, 15, 16, 59, 60, 1 << 50]
  expect sizes.map(size => headline_marks(measured(size)) else 0) == [0, 7, 94, 100, 100, 100, 100]
  expect sizes.map(size => paragraph_marks(measured(size), false) else 0)
    == [0, 2, 25, 27, 99, 100, 100]
}

test "links halve a paragraph's marks above a third, and rule it out above two thirds" {
  linked_sizes: List<Size> = [30, 31, 60, 61]
  expect linked_sizes.map(linked => paragraph_marks(measured(90, linked), false) else 0)
    == [100, 50, 50, 0]
}

expect paragraph_marks(measured(60), true) == 50
expect headline_marks(measured(20, 20)) == 50

test "the weakest candidate from a source beats the best from the one below" {
  at = each(1..Source.all.size)
  expect Rating { source: Source.all[at], marks: 1 }.score()
    > Rating { source: Source.all[at - 1] }.score()
}
