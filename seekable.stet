// A compressed stream with a block index, so that a reader can fetch any byte range or numbered
// record while unpacking only the blocks that it touches.
//
// A stream is a series of blocks (format/block.stet), then an empty block that marks their end, and
// then the index (format/index.stet).

pub module

part carry_on, extent, source, reader, rebuild, writer

import crc
import io
import system
import ./batch
import ./format/block
import ./format/index
import ./format/layout { Kept, Layout, Original, repeated }
