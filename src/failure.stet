// The ways that a run can fail. Each one holds the message for the user.
pub type Failure = bad_script(Text) | bad_file(Text) | bad_option(Text) | write_failed(Text)
