fn first_eight(step: Step) -> List<Int> { List.filled_by(8, i => step.destination(i + 1)) }

expect first_eight(:add(3)) == [4, 5, 6, 7, 8, 9, 10, 11]
expect first_eight(:make_way(5, 2)) == [1, 2, 3, 4, 7, 8, 9, 10]
expect first_eight(:double) == [2, 4, 6, 8, 10, 12, 14, 16]
expect first_eight(:double_less_one) == [1, 3, 5, 7, 9, 11, 13, 15]
expect first_eight(:triple) == [3, 6, 9, 12, 15, 18, 21, 24]
expect first_eight(:double_evens) == [1, 4, 3, 8, 5, 12, 7, 16]
expect first_eight(:reverse_blocks(3)) == [3, 2, 1, 6, 5, 4, 9, 8]
expect first_eight(:halve_fours) == [3, 5, 7, 2, 11, 13, 15, 4]
