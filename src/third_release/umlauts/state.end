
280379194 9592 12 2 6196
