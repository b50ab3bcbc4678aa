4 5 5 4 6 5 4 5 7 8 9 2 2 2 2 1 0 2
5 5 4 5 4 6 4 4 6 4 9 1 2 2 2 0 2 0
9 7 5 9 9 4 8 6 9 4 9 2 0 2 1 0 0 1
7 8 4 7 5 5 6 8 7 8 9 1 1 1 0 1 0 1
4 6 9 4 6 5 4 5 4 8 4 0 0 2 0 1 2 2
5 7 9 9 9 9 7 6 5 8 8 5 4 7 8 6 6 9
7 8 9 4 9 5 6 8 9 8 6 7 9 6 4 5 6 4
9 9 4 8 6 8 7 6 4 5 9 4 7 8 8 8 9 5
4 5 9 4 6 8 5 9 6 4 8 8 4 4 5 8 6 8
4 9 4 4 7 9 5 5 6 5 9 9 6 6 7 9 8 7
4 5 7 7 4 8 8 6 8 9 6 5 9 9 7 6 5 5
4 7 7 6 6 7 9 7 6 8 5 6 6 8 4 4 7 6
