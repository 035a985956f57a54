expect [1, 2, 4, 5, 25, 26, 40000].map(squared => rounded_up(squared)) == [1, 2, 2, 3, 5, 6, 200]
