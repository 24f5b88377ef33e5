// These keep one band from filling the server, and are well above what a real one needs.
pub const bands_per_person = 30
pub const players_per_band = 20
pub const songs_per_band = 300
pub const setups_per_player = 12
pub const shows_per_band = 200
pub const songs_per_show = 60
pub const breaks_per_show = 5
