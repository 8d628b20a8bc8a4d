// Which dialogs are open. help.stet and leaving.stet draw them.
pub var is_help_open = false
pub var is_asking_to_leave = false

pub live is_any_open = @is_help_open or @is_asking_to_leave

pub fn show_help(is_open: Bool) { @is_help_open = is_open }
pub fn show_leaving(is_open: Bool) { @is_asking_to_leave = is_open }
