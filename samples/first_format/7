È