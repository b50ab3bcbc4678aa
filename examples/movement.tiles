# Ground movement between two dates, in millimeters, at a quarter of the resolution.
input before, after, quality

min_quality = 3

change = after - before
good = if quality >= min_quality then change else missing
smooth = mean(good[-1..1, -1..1])
coarse = mean(smooth by 4)
