// How many changes a park's screen shows at first, and how many "Show older" adds.
pub const history_step = 12
