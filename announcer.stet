// A queue for a single voice or display line. It decides which announcements interrupt, wait,
// resume, shorten or go stale.

pub module

import ./item
import ./wording

pub type Item = item.Item
pub type Segment = wording.Segment
pub type Wording = wording.Wording
pub type InvalidWording = wording.InvalidWording
