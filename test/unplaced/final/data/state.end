
2485704424 7860 26 2 3079
