# How many children one adult may supervise
ages 4-5: 3
ages 6-8: 4
ages 9+: 6

# No two people on a line may share a group
apart: Eli Stone; Gus Berg
apart: Jo Reyes; Ms Reyes
