..................
.1111111.......55.
.1...111..2.3..55.
.1111111..2.3.....
........4.2.33....
..................
