# Dark chocolate, in degrees Celsius
melt 45 to 50 for 3m
cool 27 to 28 for 3m
warm 31 to 32 for 2m
ceiling 32.5
max-gap 90s  # optional, and 90s if it's left out
