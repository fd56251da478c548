# logfs
A file system for simulated persistent memory, in which every file and directory has its own log.
