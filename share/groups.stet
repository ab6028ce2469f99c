// The name of the group that every year has, and that everyone begins in.
pub const standard = "Standard"
