// Examines how well a table hash spreads structured keys.

pub module
