
898622147 7633 21 2 3611
