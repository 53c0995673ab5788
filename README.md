# survival

A Stet package that estimates how long things last, while many of them are still going.
