..............????
.11...22......????
.11...22..333.????
..........333.????
..........333.????
.4............????
