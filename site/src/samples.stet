// Messages to try the editor on. Their lines are ragged on purpose.

pub const thread: Str = embed "../samples/thread.txt"
