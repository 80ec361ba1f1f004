term      2026-08-10 to 2026-12-23  Fall 2026
classes   2026-08-24 to 2026-12-18
closed    every Sunday
closed    2026-09-07                Labor Day
closed    2026-11-11                Veterans Day
recess    2026-11-23 to 2026-11-25  Thanksgiving recess
closed    2026-11-26 to 2026-11-28  Thanksgiving
landmark  2026-11-02                registration
