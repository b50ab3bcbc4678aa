# Takes a broad signal from the atmosphere out of the ground's movement.
input before, after

change = after - before
regional = mean(change by 100)
local = change - blend(regional by 100)
