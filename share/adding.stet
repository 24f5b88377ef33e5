// Where an added song goes. The page says so beforehand, and the server puts it there.

// Otherwise it goes last. That includes after a lone song that's kept at both ends.
pub fn goes_before_closer(song_count: Size, keeps_opener: Bool, keeps_closer: Bool) -> Bool {
  keeps_closer and song_count > (if keeps_opener { 1 } else { 0 })
}
