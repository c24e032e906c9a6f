
115282717 15823 23 2 4163
