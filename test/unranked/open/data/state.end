
3886394907 6053 14 2 3610
