// Why members who have ranked something are unplaced. One reason covers them all, since splitting
// them would show a manager who had ranked which class.

pub table Shortage | on_rosters: Str                     | on_matching: Str {
  full             | "Every choice was full"             | "Every choice full"
  full_or_ended    | "Choices full or no longer meeting" | "Full or no longer meeting"
}

// Under a published matching, a class that no longer meets may have room for someone who's
// unplaced. `meets` says of each class whether it still does.
pub fn Shortage.among(meets: [Bool]) -> Shortage {
  if meets.has(false) { :full_or_ended } else { :full }
}
