
1399063250 7911 23 2 2705
