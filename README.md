# announcer

A queue for a single voice or display line. It decides which announcements interrupt, wait, resume, shorten or go stale.
