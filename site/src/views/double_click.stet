// Some buttons give way to another when they're pressed. An action that skips while it's running,
// and ends with this pause, keeps a double click from pressing one that nobody has seen.
pub fn wait_out() { await sleep(350ms) }
