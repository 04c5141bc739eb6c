expect up_to(2, 2) == [[0], [1], [0, 0], [0, 1], [1, 0], [1, 1]]
expect up_to(3, 1) == [[0], [0, 0], [0, 0, 0]]
expect up_to(4, 3).size == 3 + 9 + 27 + 81

expect is_repetition([0, 0])
expect is_repetition([0, 1, 0, 1])
expect not is_repetition([0])
expect not is_repetition([0, 1, 0])
