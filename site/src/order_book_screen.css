.customer small { display: block; max-width: 16rem; overflow: hidden; white-space: nowrap; text-overflow: ellipsis }
