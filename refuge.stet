// Plans the walk to refuge from every junction of a mine.
