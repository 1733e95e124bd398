// Why a command stopped, as the artist is told it.

pub data Failure { exit_code: u8, message: Text }

pub const bad_input: u8 = 1
pub const bad_usage: u8 = 2
pub const not_saved: u8 = 3
