// Makes compressed logs for the other tests.
import gzip

pub fn gzipped(text: [u8]) -> List<u8> { gzip.compress(text) }
