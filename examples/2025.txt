..................
.1111111......333.
.11.1111..222.333.
.1111111..222.....
..........2222....
.......???........
