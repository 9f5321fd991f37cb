# Citations Into House Order

A TCP server that converts a manuscript's author-and-year citations into numbered ones.
