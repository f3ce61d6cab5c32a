# bulkhead
A Stet package that turns a tree of partly failed results into the largest usable answer.
