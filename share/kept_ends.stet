// The ends of each of a show's sets that the leader has ticked to keep. Neither a suggestion nor an
// added song may displace one.
pub data KeptEnds { opener: Bool = false, closer: Bool = false }
