# seekable
A compressed stream with a block index, so that a reader can fetch any byte range or numbered record while unpacking only the blocks that it touches.
