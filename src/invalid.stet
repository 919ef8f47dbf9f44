// What's wrong with one of the user's files, in words for the user.
pub data Invalid { message: Text }
