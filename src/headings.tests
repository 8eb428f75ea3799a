// The report's longer headings, as the tests expect them. Each is followed by its count.
pub const finished = "Finished, with output in results/"
pub const set_aside = "Set aside after failing alone, with output in failed/"
pub const kept_apart = "Kept apart after failing only in company"
pub const rebooted = "Cut off by a reboot, and not blamed for it"
pub const unclaimed = "Running without a claim, so nothing else can start"
pub const suspects = "Waiting for a solo trial"
pub const saved = "Saved at a checkpoint"

// This is a whole section, for the job that most tests have.
pub const a_finished = "{finished} (1)\n  a\n"
