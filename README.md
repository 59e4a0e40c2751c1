# allockit

A kit that combines stacks, free lists, size splitters, fallbacks and guard wrappers into one checked allocator over a single byte region.
