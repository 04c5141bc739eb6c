expect up_to(2, 2) == [[0], [1], [0, 0], [0, 1], [1, 0], [1, 1]]
expect up_to(3, 1) == [[0], [0, 0], [0, 0, 0]]
expect up_to(4, 3).size == 3 + 9 + 27 + 81

expect is_repetition([0, 0])
expect is_repetition([0, 1, 0, 1])
expect not is_repetition([0])
expect not is_repetition([0, 1, 0])

test "an order is a repetition just if a shorter one plays the same games" {
  all = up_to(6, 2)
  for order in all {
    repeats = all.any(shorter => {
      shorter.size < order.size
        and List
          .filled_by(60, turn => shorter[turn % shorter.size] == order[turn % order.size])
          .all(is_same => is_same)
    })

    expect is_repetition(order) == repeats
  }
}

expect played_from([0, 1, 2], 2, 5) == [2, 0, 1, 2, 0]
expect is_rotation([1, 1, 0], [0, 1, 1])
expect not is_rotation(each([0, 2, 1], [0, 1], [0, 1, 2, 0, 1, 2]), [0, 1, 2])

expect up_to(4, 2).filter(order => is_first_rotation(order))
  == [[0], [1], [0, 1], [0, 0, 1], [0, 1, 1], [0, 0, 0, 1], [0, 0, 1, 1], [0, 1, 1, 1]]
