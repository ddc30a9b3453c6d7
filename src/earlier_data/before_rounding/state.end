
21352367 19116 29 2 5151
