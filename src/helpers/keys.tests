// What a terminal sends for the keys that aren't letters.

pub const down = "\x1b[B"
pub const left = "\x1b[D"
pub const right = "\x1b[C"
pub const first_row = "\x1b[H"
pub const last_row = "\x1b[F"
pub const enter = "\r"
pub const escape = "\x1b"
pub const tab = "\t"
pub const shift_tab = "\x1b[Z"
pub const ctrl_c = "\x03"
pub const clear = "\x15"

// Swaps the first two levels below the selected branch.
pub const swap_levels = "s{enter}"

// Moves the selected branch to this path.
pub fn move_to(path: Str) -> Text { "m{clear}{path}{enter}" }

// In the sample home, these move home to homes, and office to offices.
pub const rename_home = first_row + down + move_to("homes")
pub const rename_office = last_row + left.repeat(4) + move_to("offices")
