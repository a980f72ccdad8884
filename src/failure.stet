// Why a run stops early. Each case holds the message for the user.
pub type Failure = bad_input(Text) | lost_output(Text)
