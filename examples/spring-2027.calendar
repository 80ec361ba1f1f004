term      2027-01-04 to 2027-05-21  Spring 2027
classes   2027-01-19 to 2027-05-07
closed    every Sunday
closed    2027-01-18                Martin Luther King Jr. Day
closed    2027-02-15                Presidents' Day
recess    2027-03-15 to 2027-03-19  Spring break
landmark  2027-04-07                registration
