
3412511348 6445 18 2 3079
