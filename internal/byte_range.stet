// The bytes of the region from start up to end.
pub data ByteRange { start: Size, end: Size }

pub fn ByteRange.size(self) -> Int { @end - @start }
