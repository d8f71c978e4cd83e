
4257922536 7594 25 2 3090
