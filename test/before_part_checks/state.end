
490009672 7907 18 2 4418
