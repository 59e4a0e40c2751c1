// Builds one checked allocator over a single byte region, from a tree of parts.

pub module
