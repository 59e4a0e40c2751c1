// A helper that the tests of pools, stacks and heaps share.
import ./span { Span }

pub fn must(span: Span?) -> Span { span else panic("the request was refused") }
