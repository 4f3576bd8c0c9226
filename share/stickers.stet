// Sticker numbers, which both the server and the page work with.

// The largest printed albums have about a thousand stickers.
pub const max_sticker = 2_000
