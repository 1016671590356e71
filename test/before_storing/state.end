
3324447991 14901 25 2 5203
