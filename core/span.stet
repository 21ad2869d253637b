// A stretch of a document, in whatever unit its nodes' positions use.
pub data Span { start: Int, end: Int } where start <= end
