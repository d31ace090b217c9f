// The ways that a run can fail. Each one holds the message for the user.
pub type Failure = bad_survey(Text) | read_failed(Text) | map_refused(Text) | write_failed(Text)
