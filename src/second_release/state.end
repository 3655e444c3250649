
2370551382 26974 36 2 5638
