// How many messages an asker may add to one inquiry.
pub const max_messages = 10
