# The bakery
deck top at 240
deck low at 190
carts 2
cooler holds 1 slows 4

# Times are in minutes
dough baguette proof 60 tolerance 10 bake 25 at 240
dough country  proof 90 tolerance 20 bake 45 at 240
dough brioche  proof 75 tolerance 15 bake 30 at 190

batch baguette-1 of baguette mix 04:00
batch baguette-2 of baguette mix 04:00
batch baguette-3 of baguette mix 04:00
batch country-1  of country  mix 04:30
batch brioche-1  of brioche  mix 04:00
