
2375730994 15454 25 2 6390
