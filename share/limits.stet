pub const max_hints = 10
