// What every reader of a file fails with.

// The message says where the mistake is.
pub data FormatError { message: Text }
