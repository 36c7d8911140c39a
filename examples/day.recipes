max-gap 2m  # for each recipe that has none of its own

recipe Dark
batches dark-, 70%
melt 45 to 50 for 1m
cool 27 to 28 for 1m
warm 31 to 32 for 1m
ceiling 32.5

recipe Dark milk
batches dark-milk-
melt 45 to 50 for 1m
cool 27 to 28 for 1m
warm 30 to 31 for 1m
ceiling 31.5
max-gap 90s

recipe White
melt 40 to 45 for 1m
cool 25 to 26 for 1m
warm 28 to 29 for 1m
ceiling 29.5
