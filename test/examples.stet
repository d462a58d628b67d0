// The files in examples/. The tests in src/ use these, as the scripts do.

pub const ferryman: Str = embed "../examples/ferryman.story"

// The tester's list. Its first eight choices lead to Midstream, and the ninth says nothing.
pub const report: Str = embed "../examples/report.choices"
