// A file system that keeps its names and file records in a log-structured merge tree.

pub module
