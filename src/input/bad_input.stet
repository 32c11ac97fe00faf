// Why the command line or a list was refused, in words for the user.
pub data BadInput { message: Text }
