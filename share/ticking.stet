// How many proposals can be ticked, and acted on as one group.
pub const max_ticked = 500
